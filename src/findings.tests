import random
import time { Date }
import unicode
import ./farms { farm_key }
import ./places { Place }
import ./state { Call, Problem, State, Village }

const scan_day = Date { year: 2027, month: 3, day: 1 }

fn add_call(
  edit state: State,
  farm: Str,
  village: Int,
  problem: Str,
  days_ago: Int,
  crop: Str = "maize",
) {
  day = scan_day.plus_days(-days_ago) else panic("it's a real day")
  call = Call { farm, village: "v{village}", crop, problem, day, posted_by: "amina" }
  state.calls.insert(state.calls.size().zero_pad(6), call)
}

// Adds calls from farms that haven't called before.
fn add_calls(edit state: State, count: Int, village: Int, problem: Str, days_ago: Int) {
  for _ in 0..count {
    crop = if state.calls.size() % 10 == 0 { "sorghum" } else { "maize" }
    add_call(edit state, "f{state.calls.size()}", village, problem, days_ago, crop)
  }
}

// Six villages 11 km apart on a line. Each week, each has one call about armyworm, one about aphids
// and three about blight.
fn quiet_district() -> State {
  var state = State {}
  for village in 0..6 {
    place = Place { latitude: F64(village) * 0.1, longitude: 35.0 }
    state.villages.put("v{village}", Village { name: "Village {village}", place })
    for week in 0..16 {
      for problem in ["armyworm", "aphids", "blight", "blight", "blight"] {
        add_calls(edit state, 1, village, problem, 7 * week + 3)
      }
    }
  }

  state
}

fn findings(state: State) -> Findings { Findings(Census(state, scan_day), 1) }

test "with no calls, or the usual ones, there are no clusters" {
  expect findings(State {}) == Findings { calls: 0, episodes: 0, clusters: [], rises: [] }
  expect findings(quiet_district())
    == Findings { calls: 480, episodes: 480, clusters: [], rises: [] }
}

test "a cluster says where it is, and what was heard and expected there" {
  var state = quiet_district()
  for village in [0, 1] { add_calls(edit state, 10, village, "armyworm", 6) }
  [cluster] = findings(state).clusters else panic("there's one cluster")
  expect cluster.problem == "armyworm" and cluster.weeks == 1 and cluster.matches == 0
  expect cluster.villages == [
    VillageCount { id: "v0", cases: 11, calls: 15, earlier_cases: 15, earlier_calls: 75 },
    VillageCount { id: "v1", cases: 11, calls: 15, earlier_cases: 15, earlier_calls: 75 },
  ]
  expect cluster.radius_km.to_fixed(1) == "11.1"
  expect cluster.expected.to_fixed(3) == "8.667"  // 2 × 15 × 26 / 90
  expect cluster.crops.map(it => it.crop) == ["maize", "sorghum"]
  expect cluster.crops.sum(it => it.cases) == 22
}

test "one farm that calls 50 times counts once" {
  var state = quiet_district()
  for n in 0..50 { add_call(edit state, "worried", 2, "armyworm", n % 7) }
  expect findings(state) == Findings { calls: 530, episodes: 481, clusters: [], rises: [] }
}

const phone_prefixes: List<Text> = ["0", "254", "2540", "00254", "002540", "000254", "0002540"]

// Spaces, signs, dashes and invisible marks.
const phone_marks = " \u{a0}+().-\u{2010}\u{2013}\u{2014}\u{2212}\u{ff0d}"
const invisible_marks = "\u{ad}\u{200b}\u{200e}\u{202a}\u{202c}\u{2060}\u{2066}\u{fe0f}\u{feff}"

// Returns any of the ways to write the phone number that ends in these nine digits.
fn any_spelling(edit rng: random.Rng, nine_digits: Str) -> Text {
  is_bare = nine_digits[0] is '7' | '1' and rng.chance(0.3)
  prefix = if is_bare { "" } else { phone_prefixes[rng.below(phone_prefixes.size)][..] }
  marks = (phone_marks + invisible_marks).char_list()
  var typed = (prefix + nine_digits).char_list()
  for _ in 0..rng.below(4) {
    typed.insert(rng.below(typed.size + 1), marks[rng.below(marks.size)])
  }

  typed.map(c => "{c}").join("")
}

test "a farm counts once, however its number was written and whenever it was stored" (seed: u32) {
  var rng = random.new(seed), state = State {}, phones = Set<Text>(), plots = Set<Text>()
  village = add_village(edit state, 35.11)
  for _ in 0..30 {
    // There are few numbers, and the plots' references look like them.
    digits = "{[1, 5, 7][rng.below(3)]}1234567{rng.below(2)}"
    lookalikes = ["a{digits}", "0{digits}/", "9{digits}", digits[1..], "1.{digits}", "1-{digits}"]
    var typed = any_spelling(edit rng, digits)
    if rng.chance(0.3) {
      typed = lookalikes[rng.below(lookalikes.size)]
      plots.add(typed)
    } else {
      phones.add(digits)
    }

    // An older release stored a spelling that it didn't know just as it did a plot's.
    stored = if rng.chance(0.5) { unicode.name_key(typed) } else { farm_key(typed) }
    add_call(edit state, stored, village, "armyworm", rng.below(22))
  }

  expect findings(state).episodes == phones.size + plots.size
}

test "a scan studies the 112 days that end on its day, and sees episodes that began before" {
  var state = quiet_district()
  for days_ago in [-1, 0, 111, 112] { add_calls(edit state, 1, 0, "rust", days_ago) }
  for days_ago in [111, 132] { add_call(edit state, "continues", 0, "rust", days_ago) }
  for days_ago in [111, 133] { add_call(edit state, "begins again", 0, "rust", days_ago) }
  expect findings(state) == Findings { calls: 484, episodes: 483, clusters: [], rises: [] }
}

test "an outbreak is recent for 28 days" {
  (days_ago, weeks) = each((7, [2]), (27, [4]), (28, List<Int>()))
  var state = quiet_district()
  add_calls(edit state, 15, 0, "rust", days_ago)
  expect findings(state).clusters.map(it => it.weeks) == weeks
}

test "clusters of different problems are ranked together, and may share a village" {
  var state = quiet_district()
  add_calls(edit state, 20, 0, "rust", 0)
  add_calls(edit state, 30, 0, "locusts", 0)
  add_calls(edit state, 7, 5, "locusts", 0)
  expect findings(state).clusters.map(it => "{it.problem} at {it.villages[0].id}")
    == ["locusts at v0", "rust at v0", "locusts at v5"]
}

// Adds a village on Kiptere's latitude, and returns its number.
fn add_village(edit state: State, longitude: F64) -> Int {
  number = state.villages.size()
  place = Place { latitude: -0.35, longitude }
  state.villages.put("v{number}", Village { name: "Village {number}", place })
  number
}

// How many farms called about each problem.
data Farms { locusts: Size = 0, caterpillars: Size = 0, blight: Size = 0 }

fn add_history(edit state: State, village: Int, earlier: Farms, recent: Farms) {
  for (farms, days_ago) in [(earlier, 52), (recent, 2)] {
    add_calls(edit state, farms.locusts, village, "locusts", days_ago)
    add_calls(edit state, farms.caterpillars, village, "caterpillars", days_ago)
    add_calls(edit state, farms.blight, village, "blight", days_ago)
  }
}

// Kiptere is v0. It has four neighbors, where 30% of the calls are about caterpillars.
fn kiptere(earlier: Farms, recent: Farms) -> State {
  var state = State {}
  add_history(edit state, add_village(edit state, 35.11), earlier, recent)
  for longitude in [35.12, 35.13, 35.14, 35.15] {
    village = add_village(edit state, longitude)
    usual = Farms { caterpillars: 6, blight: 14 }
    add_history(edit state, village, usual, Farms { caterpillars: 3, blight: 7 })
  }

  state
}

// Describes each cluster by its problem, its cases and its villages.
fn outline(state: State) -> List<Text> {
  findings(state).clusters.map(cluster => {
    ids = cluster.villages.map(it => it.id).sorted()
    "{cluster.villages.sum(it => it.cases)} {cluster.problem} in {ids.join(" ")}"
  })
}

test "a new pest is found in a village that had one earlier call, or none" {
  state = kiptere(Farms { blight: each(1, 0) }, Farms { locusts: 30 })
  expect outline(state) == ["30 locusts in v0"]
  expect findings(state).clusters[0].expected == 15.0  // 30 × 30 / (30 + 30)
}

test "a common pest is found in a village that had two earlier calls" {
  state = kiptere(Farms { caterpillars: 1, blight: 1 }, Farms { caterpillars: 30 })
  expect outline(state) == ["30 caterpillars in v0"]
  expect findings(state).clusters[0].expected == 22.5  // 30 × (30 + 15) / (30 + 30)
}

test "an outbreak is found in a quiet village whose neighbors are quiet too" {
  var state = State {}
  village = add_village(edit state, 35.11)
  add_history(edit state, village, Farms { blight: each(1, 0) }, Farms { locusts: 8 })
  for step in 1..=20 {
    neighbor = add_village(edit state, 35.11 + 0.005 * F64(step))
    add_history(edit state, neighbor, Farms { blight: 2 }, Farms {})
  }

  expect outline(state) == ["8 locusts in v0"]
}

test "an outbreak is found in a quiet village whose 49 nearest villages have never called" {
  var state = kiptere(Farms { blight: 1 }, Farms { locusts: 30 })
  for step in 1..=49 { _ = add_village(edit state, 35.11 - 0.0001 * F64(step)) }
  expect outline(state) == ["30 locusts in v0"]
}

test "an outbreak is still found when a village 200 km away begins to call with its neighbors' mix" {
  var state = kiptere(Farms { caterpillars: 1, blight: 1 }, Farms { caterpillars: 30 })
  district = [
    (37.0, Farms { caterpillars: 160, blight: 40 }, Farms {}),
    (37.02, Farms {}, Farms {}),
    (37.025, Farms { blight: 1 }, Farms {}),
    (37.05, Farms {}, Farms { blight: 30 }),
    (37.076, Farms { blight: 30 }, Farms {}),
  ]

  for (longitude, earlier, recent) in district {
    add_history(edit state, add_village(edit state, longitude), earlier, recent)
  }

  expect outline(state) == ["30 caterpillars in v0"]
}

test "an outbreak is still found when there's a larger one 200 km away" {
  var state = kiptere(Farms { blight: 1 }, Farms { locusts: 8 })
  district = [
    (37.0, Farms { blight: 30 }, Farms {}),
    (37.02, Farms {}, Farms { locusts: 200 }),
    (37.025, Farms { blight: 1 }, Farms {}),
    (37.05, Farms {}, Farms { blight: 30 }),
    (37.076, Farms { blight: 30 }, Farms {}),
  ]

  for (longitude, earlier, recent) in district {
    add_history(edit state, add_village(edit state, longitude), earlier, recent)
  }

  expect outline(state) == ["200 locusts in v6", "8 locusts in v0"]
}

test "an outbreak is still found when a radio show brings the usual calls from near a far town" {
  var state = kiptere(Farms { caterpillars: 1, blight: 1 }, Farms { caterpillars: 30 })
  usual = Farms { caterpillars: 9, blight: 21 }
  add_history(edit state, add_village(edit state, 37.0), usual, Farms {})
  add_history(
    edit state,
    add_village(edit state, 37.1),
    Farms { caterpillars: 300, blight: 700 },
    usual,
  )
  for step in 1..=20 {
    add_history(edit state, add_village(edit state, 37.0 + 0.001 * F64(step)), Farms {}, usual)
  }

  expect outline(state) == ["30 caterpillars in v0"]
}

test "a quiet village that keeps about its own mix is no cluster, however unlike its neighbors" {
  recent = each(Farms { locusts: 15, blight: 15 }, Farms { locusts: 16, blight: 14 })
  expect outline(kiptere(Farms { locusts: 1, blight: 1 }, recent)).is_empty()
}

test "a quiet village that has its neighbors' mix is no cluster" {
  expect outline(kiptere(Farms { blight: 1 }, Farms { caterpillars: 9, blight: 21 })).is_empty()
}

test "a village with a long history is judged by that, and not by its neighbors" {
  state = kiptere(Farms { caterpillars: 80, blight: 20 }, Farms { caterpillars: 25, blight: 5 })
  expect outline(state).is_empty()
}

test "one farm that calls 30 times from a quiet village is no cluster" {
  var state = kiptere(Farms { blight: 1 }, Farms {})
  for _ in 0..30 { add_call(edit state, "worried", 0, "locusts", 2) }
  expect outline(state).is_empty()
}

// The villages are within 20 km, and have 30 or more earlier calls between them. Most are quiet,
// hundreds may never have called, and none has had more than one call in five about caterpillars.
test "an outbreak far beyond what a village and its neighbors have seen is reported" (seed: u32) {
  var rng = random.new(seed), state = State {}, earlier_calls = 0
  while earlier_calls < 30 or rng.chance(0.8) {
    calls = if rng.chance(0.1) { rng.below(100) } else { rng.below(4).pow(2) }
    caterpillars = rng.below(calls / 5 + 1)
    earlier = Farms { caterpillars, blight: calls - caterpillars }
    village = add_village(edit state, 35.0 + 0.18 * rng.float())
    add_history(edit state, village, earlier, Farms { blight: rng.below(3).pow(2) })
    earlier_calls += calls
  }

  silent = if rng.chance(0.5) { rng.below(1_000) } else { 0 }
  for _ in 0..silent { _ = add_village(edit state, 35.0 + 0.18 * rng.float()) }

  (village, farms) = (rng.below(state.villages.size()), 30 + rng.below(30))
  problem = if rng.chance(0.5) { "locusts" } else { "caterpillars" }
  for _ in 0..farms { add_calls(edit state, 1, village, problem, rng.below(14)) }
  expect findings(state).clusters.any(cluster => {
    cluster.problem == problem and cluster.villages.any(it => it.id == "v{village}")
  })
}

// Nobody has called about locusts before. The neighbors may be a few towns or hundreds of quiet
// villages, and between them have had at least as many calls as the village now makes.
test "an outbreak in a quiet village is reported, whatever else it calls about" (seed: u32) {
  var rng = random.new(seed), state = State {}, earlier_calls = 0
  (farms, others, most) = (20 + rng.below(30), rng.below(1_000), 2 + rng.below(4).pow(5))
  village = add_village(edit state, 35.09)
  add_history(edit state, village, Farms { blight: rng.below(10) }, Farms { locusts: farms })
  (share, days_ago) = ([0.0, 0.3, 1.0][rng.below(3)], [2, 2, 9, 23][rng.below(4)])
  for _ in 0..others {
    problem = if rng.chance(share) { "caterpillars" } else { "blight" }
    add_calls(edit state, 1, village, problem, days_ago)
  }

  while earlier_calls < max(farms + others, 30) {
    calls = 1 + rng.below(most)
    neighbor = add_village(edit state, 35.0 + 0.18 * rng.float())
    add_history(edit state, neighbor, caterpillars(calls / 3, calls), Farms { blight: calls / 3 })
    earlier_calls += calls
  }

  expect findings(state).clusters
    .any(it => it.problem == "locusts" and it.villages.any(each => each.id == "v0"))
}

// The town has no caterpillars, and has calls enough to make any share look like an outbreak.
test "a quiet village's radio show is no cluster if it has its own mix, or that of those nearest" (
  seed: u32,
) {
  var rng = random.new(seed), state = State {}
  (own, nearest) = if rng.chance(0.5) { (2, 0) } else { (0, 6) }

  // A few calls show a mix only roughly, so the share is a little higher than in those.
  times = 1 + rng.below(100)
  village = add_village(edit state, 35.11)
  add_history(edit state, village, caterpillars(own, 9), caterpillars(3 * times, 10 * times))
  add_history(edit state, add_village(edit state, 35.12), caterpillars(nearest, 21), Farms {})
  add_history(edit state, add_village(edit state, 35.2), Farms { blight: 2_000 }, Farms {})
  expect outline(state).is_empty()
}

// Returns calls that are all about locusts, or all about blight.
fn either(edit rng: random.Rng, calls: Size) -> Farms {
  if rng.chance(0.3) { Farms { locusts: calls } } else { Farms { blight: calls } }
}

test "an outbreak is reported whatever is heard in a district that's far away" (seed: u32) {
  var rng = random.new(seed), state = kiptere(Farms { blight: 1 }, Farms { locusts: 8 })
  for _ in 0..=rng.below(30) {
    earlier_calls = if rng.chance(0.2) { rng.below(200) } else { rng.below(3) }
    recent_calls = if rng.chance(0.3) { rng.below(100) } else { 0 }
    (earlier, recent) = (either(edit rng, earlier_calls), either(edit rng, recent_calls))
    add_history(edit state, add_village(edit state, 37.0 + rng.float()), earlier, recent)
  }

  expect outline(state).has("8 locusts in v0")
}

test "an outbreak is reported however many usual calls a faraway area makes" (seed: u32) {
  var rng = random.new(seed), state = kiptere(Farms { blight: 1 }, Farms { locusts: 8 })
  (surge, is_new) = (1 + rng.below(40), rng.chance(0.7))
  for at in 0..3 + rng.below(48) {
    // Three villages have a history, which may be long, and the rest are quiet.
    var earlier = if is_new { 0 } else { rng.below(4) }
    if at < 3 {
      earlier = if rng.chance(0.5) { 10 } else { rng.below(500) }
    }

    (recent, spread) = (rng.below(surge), if at < 3 { 0.08 * F64(at) } else { 0.02 })
    add_history(
      edit state,
      add_village(edit state, 37.0 + spread * rng.float()),
      Farms { locusts: earlier, blight: 2 * earlier },
      Farms { locusts: recent, blight: 2 * recent },
    )
  }

  expect outline(state) == ["8 locusts in v0"]
}

test "villages that each keep their own mix are no cluster, however quiet they were" (seed: u32) {
  var rng = random.new(seed), state = State {}
  for _ in 0..=rng.below(12) {
    usual = Farms { locusts: rng.below(2), caterpillars: rng.below(3), blight: rng.below(3).pow(3) }
    times = rng.below(6).pow(2)
    Farms { locusts, caterpillars, blight } = usual
    recent = Farms {
      locusts: locusts * times,
      caterpillars: caterpillars * times,
      blight: blight * times,
    }

    add_history(edit state, add_village(edit state, 35.0 + 0.18 * rng.float()), usual, recent)
  }

  expect outline(state).is_empty()
}

test "a slight increase in a quiet village is no cluster, even of a pest that's known only there" {
  var state = State {}
  village = add_village(edit state, 35.11)
  add_history(edit state, village, Farms { locusts: 1, blight: 1 }, Farms { locusts: 3, blight: 2 })
  add_history(edit state, add_village(edit state, 35.12), Farms { blight: 200 }, Farms {})
  expect outline(state).is_empty()
}

// The owner accepts this, and README.md warns of it.
test "a village's first calls are its usual mix only once they're four weeks old" {
  (days_ago, clusters) = each((27, ["16 locusts in v0"]), (28, List<Text>()))
  var state = kiptere(Farms {}, Farms { locusts: 15, blight: 15 })
  for problem in ["locusts", "blight"] { add_calls(edit state, 1, 0, problem, days_ago) }
  expect outline(state) == clusters
}

// The owner accepts this, and README.md warns of it.
test "when the same farms ring more often, repeats can make a rare problem a cluster" {
  var state = State {}
  village = add_village(edit state, 35.11)

  // In each round, 20 farms call, and two of them about rust.
  for round, days_ago in [100, 75, 50, 6, 6, 5, 5, 4, 4, 3, 3, 2, 2] {
    for farm in 0..20 {
      problem = if farm / 2 == round % 10 { "rust" } else { "blight" }
      add_call(edit state, "f{farm}", village, problem, days_ago)
    }
  }

  expect outline(state) == ["20 rust in v0"]
}

// Returns how many villages each cluster has, when each of `count` villages on a line has the same
// outbreak.
fn sizes_on_a_line(count: Size, km_apart: F64) -> List<Int> {
  var state = State {}
  for at in 0..count {
    village = add_village(edit state, 35.0 + F64(at) * km_apart / 111.19)
    add_history(edit state, village, Farms { blight: 20 }, Farms { locusts: 6 })
  }

  findings(state).clusters.map(cluster => cluster.villages.size)
}

test "a circle reaches 25 km and 50 villages, and no further" {
  expect sizes_on_a_line(2, 24.9) == [2]
  expect sizes_on_a_line(2, 25.1) == [1, 1]
  expect sizes_on_a_line(51, 0.1) == [50, 1]
}

test "a cluster lists the 20 crops that have most of its cases, however many there are" (
  seed: u32,
) {
  var rng = random.new(seed), state = State {}, of_cases = List<Text>()
  for longitude in [35.11, 35.12, 37.0] {
    add_history(
      edit state,
      add_village(edit state, longitude),
      Farms { blight: 200 },
      Farms { blight: 200 },
    )
  }

  kinds = 1 + rng.below(if rng.chance(0.5) { 25 } else { 300 })
  for farm in 0..60 + rng.below(200) {
    (crop, village) = ("crop {rng.below(kinds)}", farm % 2)
    add_call(edit state, "case {farm}", village, "locusts", 2, crop)
    of_cases.push(crop)

    // These aren't the cluster's cases: a repeat, and calls from another problem, time and place.
    add_call(edit state, "case {farm}", village, "locusts", 1, "beans")
    add_call(edit state, "case {farm}", village, "rust", 2, "beans")
    if farm < 3 {
      add_call(edit state, "earlier {farm}", village, "locusts", 52, "beans")
    }

    if farm < 3 { add_call(edit state, "far {farm}", 2, "locusts", 2, "beans") }
  }

  cluster =
    findings(state).clusters.first_where(it => it.problem == "locusts") else panic("it's found")
  expect cluster.villages.sum(it => it.cases) == of_cases.size

  all = Set.of(of_cases).map(crop => (-of_cases.count(it => it == crop), copy crop)).sorted()
  expect cluster.crops
    == all.first_items(20).map(((less, crop)) => CropCount { crop, cases: -less })
}

test "the order in which farms' calls were posted makes no difference" (seed: u32) {
  var rng = random.new(seed), state = kiptere(Farms { blight: 1 }, Farms { caterpillars: 25 })
  for crop in ["beans", "maize", "sorghum"] {
    for _ in 0..4 {
      farm = "f{state.calls.size()}"
      call = Call { farm, village: "v3", crop, problem: "rust", day: scan_day, posted_by: "amina" }
      state.calls.insert(farm, call)
    }
  }

  var calls = state.calls.all().values(), reordered = copy state
  rng.shuffle(edit calls)
  for at, id in state.calls.all().keys() { reordered.calls.put(id, calls[at]) }
  expect findings(state).clusters.size == 2 and findings(reordered) == findings(state)
}

fn make_seasonal(edit state: State, problem: Str) {
  state.problems.put(problem, Problem { name: "A problem", seasonal: true })
}

// Adds nine villages that are alike, each in a square of its own, far from Kiptere.
fn add_country(edit state: State, earlier: Farms, recent: Farms) {
  for n in 0..9 {
    add_history(edit state, add_village(edit state, 37.1 + 0.5 * F64(n)), earlier, recent)
  }
}

fn caterpillars(cases: Size, calls: Size) -> Farms {
  Farms { caterpillars: cases, blight: calls - cases }
}

test "a season is no cluster, even of a pest that's new or that's all that anyone calls about" {
  (before, now) = each((0, 300), (0, 1_000), (30, 1_000), (70, 990))
  var state = State {}
  make_seasonal(edit state, "caterpillars")
  add_country(edit state, caterpillars(before, 100), caterpillars(now, 1_000))
  expect findings(state).rises.size == 1 and outline(state).is_empty()
}

test "an outbreak stands out from the season of a pest that was never heard of before" {
  var state = State {}
  make_seasonal(edit state, "caterpillars")
  add_history(
    edit state,
    add_village(edit state, 35.11),
    Farms { blight: 30 },
    caterpillars(28, 30),
  )
  add_country(edit state, Farms { blight: 100 }, caterpillars(30, 100))
  expect outline(state) == ["28 caterpillars in v0"]
}

test "a radio show in a season's first week is no cluster, though the rise's period is longer" {
  var state = State {}
  make_seasonal(edit state, "caterpillars")
  add_country(edit state, caterpillars(300, 1_000), caterpillars(60, 100))
  for village in 0..9 {
    add_calls(edit state, 30, village, "caterpillars", 9)
    add_calls(edit state, 70, village, "blight", 9)
  }

  add_history(edit state, 0, Farms {}, caterpillars(1_200, 2_000))
  expect findings(state).rises.map(rise => rise.weeks) == [2] and outline(state).is_empty()
}

test "an outbreak far beyond the season is reported in a quiet village, whether or not it's come there" (
  seed: u32,
) {
  var rng = random.new(seed), state = State {}
  make_seasonal(edit state, "caterpillars")
  (quiet, farms) = (Farms { blight: rng.below(10) }, 30 + rng.below(30))
  add_history(edit state, add_village(edit state, 35.11), quiet, Farms { caterpillars: farms })
  for step in 1..=4 {
    (earlier, recent) = (caterpillars(rng.below(5), 20), caterpillars(rng.below(4), 5))
    add_history(edit state, add_village(edit state, 35.11 + 0.01 * F64(step)), earlier, recent)
  }

  usual = rng.below(13)
  add_country(edit state, caterpillars(usual, 40), caterpillars(usual + 12, 40))
  expect findings(state).clusters
    .any(it => it.in_season and it.villages.any(village => village.id == "v0"))
}

test "a town is no cluster for a difference that the season's few calls can't show" {
  (times, clusters) = each((1, List<Text>()), (100, ["800 caterpillars in v9"]))
  var state = State {}
  make_seasonal(edit state, "caterpillars")
  add_country(edit state, caterpillars(30, 100), caterpillars(7 * times, 10 * times))
  town = add_village(edit state, 35.11)
  add_history(edit state, town, caterpillars(300, 1_000), caterpillars(800, 1_000))
  expect findings(state).rises.size == 1 and outline(state) == clusters
}

// Last week, every square had a season of 60 calls in 100. This week, most may be all but silent.
test "outbreaks far beyond the season are reported, however few calls the other squares make" (
  seed: u32,
) {
  var rng = random.new(seed), state = State {}
  make_seasonal(edit state, "caterpillars")
  calling = rng.float().powi(2)
  for square in 0..8 + rng.below(4) {
    village = add_village(edit state, 34.1 + 0.5 * F64(square))
    recent = if rng.chance(calling) { caterpillars(30, 50) } else { caterpillars(1, 1) }
    add_history(edit state, village, caterpillars(30, 100), recent)
    add_calls(edit state, 30, village, "caterpillars", 9)
    add_calls(edit state, 20, village, "blight", 9)
  }

  outbreaks = rng.sample([0, 1, 2, 3, 4, 5, 6, 7], 1 + rng.below(2))
  for village in outbreaks {
    add_calls(edit state, 200 + rng.below(1_000), village, "caterpillars", 2)
  }

  expect findings(state).clusters.map(it => (it.villages[0].id, it.in_season)).sorted()
    == outbreaks.map(village => ("v{village}", true)).sorted()
}

// In any of the four weeks, each season adds the same cases everywhere for each usual
// call. Any usual mix may be the commonest.
fn country_with_seasons(edit rng: random.Rng, seasonal: [Str]) -> State {
  var state = State {}, added = List<(Str, Int, Int)>()
  for problem in seasonal {
    make_seasonal(edit state, problem)
    for week in 0..4 {
      if rng.chance(0.7) { added.push((problem, week, 100 + rng.below(200))) }
    }
  }

  for square in 0..8 {
    village = add_village(edit state, 34.1 + 0.5 * F64(square))
    usual = seasonal.map(problem => (problem, [0, 10, 20, 20][rng.below(4)]))
    for (week, times) in [(0, 1), (1, 1), (2, 1), (3, 1), (9, 6)] {
      for (problem, cases) in usual + [("blight", 100 - usual.sum(it => it.1))] {
        add_calls(edit state, times * cases, village, problem, 7 * week)
      }
    }

    for (problem, week, cases) in added { add_calls(edit state, cases, village, problem, 7 * week) }
  }

  state
}

test "seasons that are allowed for make no cluster, however many there are and whenever they come" (
  seed: u32,
) {
  var rng = random.new(seed)
  seasonal = ["caterpillars", "aphids", "rust"].first_items(2 + rng.below(2))
  Findings { rises, clusters, .. } = findings(country_with_seasons(edit rng, seasonal))

  // One season can mask another, which then isn't listed or allowed for.
  if rises.count(rise => rise.allowed_for) < seasonal.size { return }
  expect clusters.all(cluster => not cluster.in_season)
}

// Villages have their own usual mixes. Caterpillars and locusts may each have risen nearly
// everywhere.
fn random_country(edit rng: random.Rng) -> State {
  var state = State {}
  (more_caterpillars, more_locusts) = (rng.below(3) * 15, rng.below(3) * 10)
  for square in 0..8 + rng.below(4) {
    for at in 0..=rng.below(3) {
      village = add_village(edit state, 34.1 + 0.25 * F64(square) + 0.02 * F64(at))
      usual = Farms { locusts: rng.below(3), caterpillars: rng.below(9), blight: 30 }
      add_history(edit state, village, if at == 0 { usual } else { either(edit rng, 3) }, usual)
      for (problem, more) in [("caterpillars", more_caterpillars), ("locusts", more_locusts)] {
        farms = more + if rng.chance(0.1) { 60 } else { 0 }
        for _ in 0..farms { add_calls(edit state, 1, village, problem, rng.below(28)) }
      }
    }
  }

  state
}

test "making a problem seasonal changes only its own clusters, and only if its rise is listed" (
  seed: u32,
) {
  var rng = random.new(seed), state = random_country(edit rng)
  before = findings(state)
  expect before.rises.all(it => not it.allowed_for) and before.clusters.all(it => not it.in_season)

  make_seasonal(edit state, "caterpillars")
  after = findings(state)
  expect after.rises
    == before.rises.map(it => Rise { ..it, allowed_for: it.problem == "caterpillars" })

  allowed = after.rises.first_where(it => it.allowed_for)?.problem
  expect after.clusters.all(it => it.in_season == (it.problem == allowed))
  expect after.clusters.filter(it => it.problem != allowed)
    == before.clusters.filter(it => it.problem != allowed)
}

test "villages that each keep their own mix are no rise, however much more they call" (seed: u32) {
  var rng = random.new(seed), state = State {}
  make_seasonal(edit state, "caterpillars")
  for square in 0..9 {
    for at in 0..3 {
      // Those with the most caterpillars were the quietest, and are now the busiest.
      (cases, calls) = (at + rng.below(2), 3 + rng.below(2) * 4)
      (before, now) = (if at == 0 { 10 } else { 1 }, rng.below(1 + 10 * at))
      village = add_village(edit state, 34.1 + 0.25 * F64(square) + 0.02 * F64(at))
      add_history(
        edit state,
        village,
        caterpillars(cases * before, calls * before),
        caterpillars(cases * now, calls * now),
      )
    }
  }

  expect findings(state).rises.is_empty() and outline(state).is_empty()
}
