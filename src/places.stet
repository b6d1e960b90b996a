// Places on the map, and which are near each other.

const earth_radius_km = 6_371.0

pub type Latitude = F64 where -90.0 <= it <= 90.0
pub type Longitude = F64 where -180.0 <= it <= 180.0

pub data Place { latitude: Latitude, longitude: Longitude }

// A place on a globe of radius 1, where distances can be compared without trigonometry.
data Point { x: F64, y: F64, z: F64 }

fn Place.point(self) -> Point {
  (north, east) = (@latitude.to_radians(), @longitude.to_radians())
  Point { x: north.cos() * east.cos(), y: north.cos() * east.sin(), z: north.sin() }
}

fn squared_chord(a: Point, b: Point) -> F64 {
  (x, y, z) = (a.x - b.x, a.y - b.y, a.z - b.z)
  x * x + y * y + z * z
}

pub fn Place.km_to(self, other: Place) -> F64 {
  // Rounding can take the chord between opposite places just over 2.
  half_chord = min(squared_chord(@point(), other.point()).sqrt() / 2.0, 1.0)
  2.0 * earth_radius_km * half_chord.asin()
}

// A place's position in a list, followed by those of the places around it, nearest first. So each
// of its prefixes is a circle.
pub type Nearest = List<Size>

// Returns each place's Nearest, with at most `max_size` places and none beyond `max_km`. Of places
// that are equally far, the one that's listed first comes first.
pub fn nearest(places: [Place], max_km: F64, max_size: Size) -> List<Nearest> {
  require max_size >= 1
  claim result.size == places.size
  claim every around in result { around.size <= max_size and around.all_distinct(at => at) }

  nearest_among(places, List.filled(places.size, true), max_km, List.filled(places.size, max_size))
}

// The same, but a place is followed only by those that are `eligible`, and each has its own
// `max_sizes`.
pub fn nearest_among(
  places: [Place],
  eligible: [Bool],
  max_km: F64,
  max_sizes: [Size],
) -> List<Nearest> {
  require eligible.size == places.size, max_sizes.size == places.size
  require max_sizes.all(size => size >= 1)
  claim result.size == places.size
  claim every center, around in result {
    around.size <= max_sizes[center] and around.all_distinct(at => at)
  }

  reach = 2.0 * (max_km / earth_radius_km / 2.0).sin()
  var northward =
    List.filled_by(places.size, at => (at, places[at].point())).filter(((at, _)) => eligible[at])
  northward.sort_by(((_, point)) => point.z)

  List.filled_by(places.size, center => {
    middle = places[center].point()
    start = northward.partition_point(((_, point)) => point.z < middle.z - reach)
    end = northward.partition_point(((_, point)) => point.z <= middle.z + reach)
    closest(northward[start..end], center, middle, reach, max_sizes[center])
  })
}

// Returns the Nearest of `center`, which is at `middle`, from among the `candidates`.
fn closest(
  candidates: [(Int, Point)],
  center: Size,
  middle: Point,
  reach: F64,
  max_size: Size,
) -> Nearest {
  proved require max_size >= 1 and candidates.all_distinct(((at, _)) => at)
  claim result.size <= max_size and result.all_distinct(at => at)

  // The center has a negative distance, so that it's first even if others are at the same spot.
  var found: List<(F64, Size)> = [(-1.0, center)], limit = reach * reach
  for done, (at, point) in candidates {
    invariant found.size <= max_size and found.all_distinct(((_, place)) => place)
    invariant every (_, place) in found {
      place == center or candidates[..done].any(((other, _)) => other == place)
    }

    distance = squared_chord(middle, point)
    if distance > limit or at == center { continue }
    found.insert(found.partition_point(closer => closer < (distance, at)), (distance, at))
    found.truncate(max_size)
    if found.size == max_size { limit = found[max_size - 1].0 }
  }

  found.map(((_, at)) => at)
}
