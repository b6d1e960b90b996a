// Which clusters are listed when a coordinator looks back over several days' scans.
import ./state { Sighting, State }

pub type Days = Int where 1 <= it <= 28

// A sighting's scan and rank.
type Key = (Int, Int)

// Returns the `chosen` scan, and the done ones before it that are for the `days` that end on its
// day, newest first. A scan that was made while the clock was wrong can be for any day, so one
// that's outside those days doesn't end the search.
pub fn scans_within(state: State, chosen: Int, days: Days) -> List<Int> {
  last_day = state.scans.get(chosen)?.through.day_number() else panic("the chosen scan is stored")
  var numbers = List<Int>()
  for number in reverse 1..chosen + 1 {
    scan = state.scans.get(number) else panic("scans aren't removed")
    if scan.status is :done(_) and last_day - days < scan.through.day_number() <= last_day {
      numbers.push(number)
    }
  }

  numbers
}

// Returns each cluster's last sighting in `scans`, which are newest first. A cluster that has
// merged may share a village with the one that it went into, and is then left out. Its track can't
// decide that, since a later scan may be the one that merged it.
pub fn listed(state: State, scans: [Int]) -> Set<Key> {
  by_problem =
    last_sightings(state, scans).group_by(key => part_of(state, key, it => copy it.cluster.problem))
  var keys = Set<Key>()
  for _, rivals in by_problem { keys.extend(kept_apart(state, rivals)) }
  keys
}

fn last_sightings(state: State, scans: [Int]) -> List<Key> {
  var numbers = Set<Int>(), keys = List<Key>()
  for scan in scans {
    for key in state.sightings.all().under(scan).keys() {
      if numbers.add(part_of(state, key, it => it.number)) { keys.push(key) }
    }
  }

  keys
}

// Takes each of one problem's sightings in turn, unless one of its villages is already taken.
fn kept_apart(state: State, rivals: [Key]) -> List<Key> {
  var taken = Set<Text>(), kept = List<Key>()
  for key in rivals {
    villages = part_of(state, key, it => it.cluster.villages.map(village => village.id))
    if villages.any(id => taken.has(id)) { continue }
    taken.extend(villages)
    kept.push(key)
  }

  kept
}

// Reads part of a sighting without copying the rest.
fn part_of<T: Owned>(state: State, key: Key, part: fn(Sighting) -> T) -> T {
  state.sightings.read(key, part) else panic("sightings aren't removed")
}
