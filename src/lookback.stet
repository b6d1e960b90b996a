// Which clusters are listed when a coordinator looks back over several days' scans.
import ./state { Sighting, State }
import ./soundness

pub type Days = Int where 1 <= it <= 28

// A sighting's scan and rank.
type Key = (Int, Int)

spec fn is_within(state: State, number: Int, chosen: Int, days: Int) -> Bool {
  1 <= number <= chosen
    and state.scans.row(chosen) is some(last)
    and state.scans.row(number) is some(scan)
    and scan.status is :done(_)
    and 0 <= last.through.day_number() - scan.through.day_number() < days
}

spec fn are_newest_first(scans: [Int]) -> Bool {
  every at in 0..scans.size {
    every before in 0..at { scans[before] > scans[at] }
  }
}

// Returns the `chosen` scan, and the done ones before it that are for the `days` that end on its
// day. A scan that was made while the clock was wrong can be for any day, so one that's outside
// those days doesn't end the search.
pub fn scans_within(state: State, chosen: Int, days: Days) -> List<Int> {
  claim every number: Int { result.has(number) == is_within(state, number, chosen, days) }
  claim are_newest_first(result)

  last_day = state.scans.get(chosen)?.through.day_number() else panic("the chosen scan is stored")
  var numbers = List<Int>()
  for number in reverse 1..chosen + 1 {
    scan = state.scans.get(number) else panic("scans aren't removed")
    if scan.status is :done(_) and last_day - days < scan.through.day_number() <= last_day {
      numbers.push(number)
    }
  }

  numbers
}

spec fn is_reported(state: State, scans: [Int], key: Key) -> Bool {
  scans.has(key.0) and state.sightings.row(key) is not none
}

spec fn are_one_cluster(state: State, a: Key, b: Key) -> Bool {
  state.sightings.row(a)?.number == state.sightings.row(b)?.number
}

// Whether none of the later `scans` reported that cluster.
spec fn is_last(state: State, scans: [Int], key: Key) -> Bool {
  is_reported(state, scans, key) and every other: Key {
    if is_reported(state, scans, other) and are_one_cluster(state, key, other) { other.0 <= key.0 }
  }
}

// Whether two sightings are of one problem, and share a village.
spec fn clash(state: State, a: Key, b: Key) -> Bool {
  state.sightings.row(a) is some(one)
    and state.sightings.row(b) is some(other)
    and not soundness.are_apart(one.cluster, other.cluster)
}

// Returns the sightings to list from `scans`. A cluster that has merged may share a village with
// the one that it went into, and is then left out. Its track can't decide that, since a later scan
// may be the one that merged it.
pub fn listed(state: State, scans: [Int]) -> Set<Key> {
  proved require are_newest_first(scans)
  claim every key in result { is_last(state, scans, key) }

  // It has no cluster twice, and no village twice for one problem.
  claim every a in result {
    every b in result {
      a == b or not (are_one_cluster(state, a, b) or clash(state, a, b))
    }
  }

  // A cluster is left out only for one that's listed, is no older, and has one of its villages.
  claim every key: Key {
    if is_reported(state, scans, key) {
      any last: Key {
        is_last(state, scans, last) and are_one_cluster(state, key, last) and any other in result {
          other == last or (other.0 >= last.0 and clash(state, other, last))
        }
      }
    }
  }

  lasts = last_sightings(state, scans)
  groups = by_problem(state, lasts)
  var keys = List<Key>()
  for _, candidates in groups {
    invariant every key in keys { lasts.has(key) and not _rest.has(problem_of(state, key)) }
    invariant are_all_apart(state, keys)
    invariant every key in lasts {
      _rest.has(problem_of(state, key)) or is_settled(state, keys, key)
    }

    keys.append(kept_apart(state, candidates))
  }

  Set.of(keys)
}

spec fn problem_of(state: State, key: Key) -> Str {
  state.sightings.row(key)?.cluster.problem else ""
}

fn by_problem(state: State, keys: [Key]) -> Map<Text, List<Key>> {
  proved require are_in_order(keys)
  claim every key in keys {
    result.get(problem_of(state, key)) is some(group) and group.has(key)
  }

  claim every problem, group in result {
    are_in_order(group)
      and every key in group { keys.has(key) and problem_of(state, key) == problem }
  }

  keys.group_by(key => part_of(state, key, it => copy it.cluster.problem))
}

spec fn are_all_apart(state: State, keys: [Key]) -> Bool {
  every a in keys {
    every b in keys { a == b or not clash(state, a, b) }
  }
}

spec fn are_in_order(keys: [Key]) -> Bool {
  every at in 0..keys.size {
    every before in 0..at { keys[before].0 >= keys[at].0 }
  }
}

fn last_sightings(state: State, scans: [Int]) -> List<Key> {
  proved require are_newest_first(scans)
  claim are_in_order(result) and every key in result { is_last(state, scans, key) }
  claim every a in result {
    every b in result { a == b or not are_one_cluster(state, a, b) }
  }

  claim every key: Key {
    if is_reported(state, scans, key) { result.any(last => are_one_cluster(state, key, last)) }
  }

  all = sightings_of(state, scans)
  var numbers = Set<Int>(), keys = List<Key>()
  for done, key in all {
    invariant are_in_order(keys) and every kept in keys { is_last(state, scans, kept) }
    invariant every kept in keys {
      every at in done..all.size { kept.0 >= all[at].0 }
    }

    invariant every kept in keys { numbers.has(number_of(state, kept)) }
    invariant every at in 0..done { numbers.has(number_of(state, all[at])) }
    invariant every number in numbers { keys.any(kept => number_of(state, kept) == number) }
    invariant every a in keys {
      every b in keys { a == b or not are_one_cluster(state, a, b) }
    }

    if numbers.add(part_of(state, key, it => it.number)) { keys.push(key) }
  }

  keys
}

spec fn number_of(state: State, key: Key) -> Int { state.sightings.row(key)?.number else 0 }

fn sightings_of(state: State, scans: [Int]) -> List<Key> {
  proved require are_newest_first(scans)
  claim are_in_order(result)
  claim every key: Key { result.has(key) == is_reported(state, scans, key) }

  var keys = List<Key>()
  for done, scan in scans {
    invariant are_in_order(keys)
    invariant every key: Key { keys.has(key) == is_reported(state, scans[..done], key) }

    keys.append(state.sightings.all().under(scan).keys())
  }

  keys
}

spec fn has_village(state: State, key: Key, id: Str) -> Bool {
  state.sightings.row(key) is some(it) and it.cluster.villages.any(village => village.id == id)
}

// Whether a sighting is `kept`, or else one that's no older and has one of its villages.
spec fn is_settled(state: State, kept: [Key], key: Key) -> Bool {
  any other in kept {
    other == key or (other.0 >= key.0 and clash(state, other, key))
  }
}

// Takes each of one problem's sightings in turn, unless one of its villages is already taken.
fn kept_apart(state: State, candidates: [Key]) -> List<Key> {
  proved require are_in_order(candidates)
  proved require every key in candidates {
    problem_of(state, key) == problem_of(state, candidates[0])
  }

  claim are_all_apart(state, result) and every key in result { candidates.has(key) }
  claim every key in candidates { is_settled(state, result, key) }

  var taken = Set<Text>(), kept = List<Key>()
  for key in candidates {
    invariant every id: Text {
      taken.has(id) == kept.any(earlier => has_village(state, earlier, id))
    }

    invariant are_all_apart(state, kept)

    villages = part_of(state, key, it => it.cluster.villages.map(village => village.id))
    if villages.any(id => taken.has(id)) { continue }
    taken.extend(villages)
    kept.push(key)
  }

  kept
}

// Reads part of a sighting without copying the rest.
fn part_of<T: Owned>(state: State, key: Key, part: fn(Sighting) -> T) -> T {
  state.sightings.read(key, part) else panic("sightings aren't removed")
}
