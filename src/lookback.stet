// Which clusters are listed when a coordinator looks back over several days' scans.
import ./state { State }

pub type Days = Int where 1 <= it <= 28

// A sighting's scan and rank.
type Key = (Int, Int)

// Returns the `chosen` scan, and the done ones before it that are for the `days` that end on its
// day, newest first. A scan that was made while the clock was wrong can be for any day, so one
// that's outside those days doesn't end the search.
pub fn scans_within(state: State, chosen: Int, days: Days) -> List<Int> {
  last_day = state.scans.get(chosen)?.through.day_number() else panic("the chosen scan is stored")
  var numbers = List<Int>()
  for number in reverse 1..chosen + 1 {
    scan = state.scans.get(number) else panic("scans aren't removed")
    if scan.status is :done(_) and last_day - days < scan.through.day_number() <= last_day {
      numbers.push(number)
    }
  }

  numbers
}

// Returns each cluster's last sighting in `scans`, which are newest first.
pub fn listed(state: State, scans: [Int]) -> Set<Key> {
  var numbers = Set<Int>(), keys = Set<Key>()
  for scan in scans {
    for key in state.sightings.all().under(scan).keys() {
      number = state.sightings.read(key, it => it.number) else panic("the walk found it")
      if numbers.add(number) { keys.add(key) }
    }
  }

  keys
}
