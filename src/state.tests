// These tests break the store's rules on purpose. The routes never do, so nothing else would notice
// if one were weakened.
import ./samples { somewhere }

const day = Date { year: 2027, month: 3, day: 1 }

const call = Call {
  farm: "f",
  village: "a",
  crop: "maize",
  problem: "rust",
  day,
  posted_by: "amina",
}

const done = Scan {
  through: day,
  seed: 1,
  status: :done(Summary { calls: 0, episodes: 0, clusters: 0 }),
}

const track = Track { first_seen: day, last_seen: day, last_sighting: (1, 1) }

const rise = Rise {
  problem: "rust",
  weeks: 1,
  squares: 8,
  risen: 8,
  cases: 80,
  usual: 8.0,
  allowed_for: false,
}

const visit = Confirmation {
  village: "a",
  crop: "maize",
  problem: "rust",
  found: true,
  day,
  posted_by: "baraka",
}

fn sighting(number: Int, problem: Str, villages: [Text]) -> Sighting {
  Sighting { number, cluster: samples.cluster(problem, villages) }
}

fn sample() -> State {
  var state = State {}
  state.villages.put("a", Village { name: "A", place: somewhere })
  state.problems.put("rust", Problem { name: "Rust" })
  state.calls.put("1", call)
  state.confirmations.put("1", visit)
  state.scans.put(1, done)
  state.scans.put(2, Scan { through: day, seed: 1 })
  state.sightings.put((1, 1), sighting(1, "rust", ["a", "b"]))
  state.rises.put((1, 1), rise)
  state.tracks.put(1, track)
  state.tracks.put(2, Track { ..track, merged_into: 1 })
  state
}

fn is_allowed(role: Role, make_edit: fn(edit State)) -> Bool {
  before = sample()
  var after = copy before, tx = saved_state.fake_tx("chege", Moment.epoch(), role: role.level)
  make_edit(edit after)
  saved_state.run_rules(before, after, edit tx)
  tx.broken_rule is none
}

test "only a coordinator changes the lists, and nothing leaves them" {
  role = each(Role.all)
  may = role is :coordinator | :admin
  expect is_allowed(role, it => it.villages.put("b", Village { name: "B", place: somewhere }))
    == may
  expect is_allowed(role, it => it.problems.put("rust", Problem { name: "Stem rust" })) == may
  expect not is_allowed(role, it => it.villages.remove("a"))
  expect not is_allowed(role, it => it.problems.remove("rust"))
}

test "there are at most 1,000 problems" {
  count = each(999, 1_000)
  expect is_allowed(
    :admin,
    it => for n in 0..count { it.problems.put("{n}", Problem { name: "P" }) },
  ) == (count == 999)
}

test "there are at most 100,000 villages" {
  count = each(99_999, 100_000)
  village = Village { name: "V", place: somewhere }
  expect is_allowed(:admin, it => for n in 0..count { it.villages.put("{n}", village) })
    == (count == 99_999)
}

test "at most 100 scans wait" {
  count = each(99, 100)
  scan = Scan { through: day, seed: 1 }
  expect is_allowed(:admin, it => for n in 0..count { it.scans.put(3 + n, scan) }) == (count == 99)
}

test "calls and confirmations aren't edited, or withdrawn by another adviser or officer" {
  expect is_allowed(:adviser, it => it.calls.put("2", call))
  expect not is_allowed(:admin, it => it.calls.put("2", Call { ..call, village: "b" }))
  expect not is_allowed(:admin, it => it.calls.put("1", Call { ..call, farm: "g" }))
  expect not is_allowed(:officer, it => it.calls.remove("1"))
  expect not is_allowed(:adviser, it => it.confirmations.put("2", visit))
  expect not is_allowed(:admin, it => it.confirmations.put("1", Confirmation {
    ..visit,
    found: false,
  }))

  expect not is_allowed(:officer, it => it.confirmations.remove("1"))
  expect is_allowed(:coordinator, it => it.confirmations.remove("1"))
}

test "what a finished scan found never changes" {
  expect is_allowed(:admin, it => {
    it.scans.put(2, done)
    it.sightings.put((2, 1), sighting(1, "rust", ["a"]))
  })

  expect not is_allowed(:admin, it => it.scans.put(1, Scan { ..done, seed: 2 }))
  expect not is_allowed(:admin, it => it.sightings.remove((1, 1)))
  expect not is_allowed(:admin, it => it.sightings.put((each(1, 2), 2), sighting(3, "rust", ["c"])))
}

fn is_allowed_as_a_scan_ends(make_edit: fn(edit State)) -> Bool {
  is_allowed(:admin, it => {
    it.scans.put(2, done)
    make_edit(edit it)
  })
}

test "a scan's rises are saved as it ends, and never change" {
  expect is_allowed_as_a_scan_ends(it => it.rises.put((2, 1), rise))
  expect not is_allowed(:admin, it => it.rises.put((each(1, 2), 2), rise))
  expect not is_allowed_as_a_scan_ends(it => it.rises.put((1, 1), Rise { ..rise, cases: 81 }))
  expect not is_allowed_as_a_scan_ends(it => it.rises.remove((1, 1)))
}

test "only a scan changes a track, and it neither frees a number nor undoes a merge" {
  seen_again = Track { ..track, last_sighting: (2, 1) }
  expect is_allowed_as_a_scan_ends(it => it.tracks.put(each(1, 3), seen_again))
  expect not is_allowed(:admin, it => it.tracks.put(each(1, 3), seen_again))
  expect not is_allowed_as_a_scan_ends(it => it.tracks.remove(1))
  expect not is_allowed_as_a_scan_ends(it => it.tracks.put(2, track))
}

test "a report can't have a number twice, or a village twice for one problem" {
  sightings = sample().sightings
  expect sightings.has_conflict((1, 2), sighting(3, "rust", ["c", "b"]))
  expect sightings.has_conflict((1, 2), sighting(1, "rust", ["c"]))
  expect not sightings.has_conflict((1, 2), sighting(3, "aphids", ["a", "b"]))
  expect not sightings.has_conflict((2, 1), sighting(1, "rust", ["a", "b"]))
}
