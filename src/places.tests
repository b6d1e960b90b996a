import random

fn at(latitude: Latitude, longitude: Longitude) -> Place { Place { latitude, longitude } }

test "distances match the map" {
  (nairobi, kisumu) = (at(-1.2921, 36.8219), at(-0.0917, 34.768))
  expect 264.0 < nairobi.km_to(kisumu) < 265.0
  expect nairobi.km_to(nairobi) == 0.0
  expect at(0.0, 179.95).km_to(at(0.0, -179.95)) < 11.2
  expect 20_015.0 < at(90.0, 0.0).km_to(at(-90.0, 0.0)) < 20_016.0
}

test "a place comes first in its own list, even where others share its spot" {
  expect nearest([], 25.0, 2).is_empty()
  expect nearest(List.filled(3, at(0.0, 35.0)), 25.0, 2) == [[0, 1], [1, 0], [2, 0]]
}

test "the nearest places are those that sorting them all would give" (seed: u16, size: u8) {
  var rng = random.new(seed), places = List<Place>(), eligible = List<Bool>()
  for _ in 0..size % 40 {
    places.push(at(rng.float() - 0.5, 35.0 + rng.float()))
    eligible.push(rng.chance(0.5))
  }

  sizes: List<Size> = List.filled_by(places.size, n => 1 + n % 5)
  among = nearest_among(places, eligible, 25.0, sizes)
  for center, found in nearest(places, 25.0, 6) {
    by_distance =
      List.filled_by(places.size, n => n).sorted_by(n => places[center].km_to(places[n]))
    in_reach = by_distance.filter(n => places[center].km_to(places[n]) <= 25.0)
    expect found == in_reach.first_items(6)
    expect among[center]
      == in_reach.filter(n => n == center or eligible[n]).first_items(sizes[center])
  }
}
