import ./state { Call, Village }

const scan_day = Date { year: 2027, month: 3, day: 1 }

fn add_call(edit state: State, farm: Str, village: Int, problem: Str, days_ago: Int) {
  day = scan_day.plus_days(-days_ago) else panic("it's a real day")
  crop = if farm.ends_with("0") { "sorghum" } else { "maize" }
  call = Call { farm, village: "v{village}", crop, problem, day, posted_by: "amina" }
  state.calls.insert(state.calls.size().zero_pad(6), call)
}

// Adds calls from farms that haven't called before.
fn add_calls(edit state: State, count: Int, village: Int, problem: Str, days_ago: Int) {
  for _ in 0..count {
    add_call(edit state, "f{state.calls.size()}", village, problem, days_ago)
  }
}

// Six villages 11 km apart on a line. Each week, each has one call about armyworm, one about aphids
// and three about blight.
fn quiet_district() -> State {
  var state = State {}
  for village in 0..6 {
    place = Place { latitude: F64(village) * 0.1, longitude: 35.0 }
    state.villages.put("v{village}", Village { name: "Village {village}", place })
    for week in 0..16 {
      for problem in ["armyworm", "aphids", "blight", "blight", "blight"] {
        add_calls(edit state, 1, village, problem, 7 * week + 3)
      }
    }
  }

  state
}

fn findings(state: State) -> Findings { Census(state, scan_day).findings(1) }

test "with no calls, or the usual ones, there are no clusters" {
  expect findings(State {}) == Findings { calls: 0, episodes: 0, clusters: [] }
  expect findings(quiet_district()) == Findings { calls: 480, episodes: 480, clusters: [] }
}

test "a cluster says where it is, and what was heard and expected there" {
  var state = quiet_district()
  for village in [0, 1] { add_calls(edit state, 10, village, "armyworm", 6) }
  [cluster] = findings(state).clusters else panic("there's one cluster")
  expect cluster.problem == "armyworm" and cluster.weeks == 1 and cluster.matches == 0
  expect cluster.villages == [
    VillageCount { id: "v0", cases: 11, calls: 15, earlier_cases: 15, earlier_calls: 75 },
    VillageCount { id: "v1", cases: 11, calls: 15, earlier_cases: 15, earlier_calls: 75 },
  ]
  expect cluster.radius_km.to_fixed(1) == "11.1"
  expect cluster.expected.to_fixed(3) == "8.667"  // 2 × 15 × 26 / 90
  expect cluster.crops.map(it => it.crop) == ["maize", "sorghum"]
  expect cluster.crops.sum(it => it.cases) == 22
}

test "one farm that calls 50 times counts once" {
  var state = quiet_district()
  for n in 0..50 { add_call(edit state, "worried", 2, "armyworm", n % 7) }
  expect findings(state) == Findings { calls: 530, episodes: 481, clusters: [] }
}

test "a scan studies the 112 days that end on its day, and sees episodes that began before" {
  var state = quiet_district()
  for days_ago in [-1, 0, 111, 112] { add_calls(edit state, 1, 0, "rust", days_ago) }
  for days_ago in [111, 132] { add_call(edit state, "continues", 0, "rust", days_ago) }
  for days_ago in [111, 133] { add_call(edit state, "begins again", 0, "rust", days_ago) }
  expect findings(state) == Findings { calls: 484, episodes: 483, clusters: [] }
}

test "an outbreak is recent for 28 days" {
  (days_ago, weeks) = each((7, [2]), (27, [4]), (28, List<Int>()))
  var state = quiet_district()
  add_calls(edit state, 15, 0, "rust", days_ago)
  expect findings(state).clusters.map(it => it.weeks) == weeks
}

test "clusters of different problems are ranked together, and may share a village" {
  var state = quiet_district()
  add_calls(edit state, 20, 0, "rust", 0)
  add_calls(edit state, 30, 0, "locusts", 0)
  add_calls(edit state, 7, 5, "locusts", 0)
  expect findings(state).clusters.map(it => "{it.problem} at {it.villages[0].id}")
    == ["locusts at v0", "rust at v0", "locusts at v5"]
}
