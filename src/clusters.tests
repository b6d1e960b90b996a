import random { Rng }
import ./samples { somewhere }
import ./state { Cluster, CropCount, Problem, Scan, Slug, Summary, Village }

test "a cluster that an older release saved with more than 20 crops still shows them all" {
  day = Date { year: 2026, month: 5, day: 1 }
  var state = State {}
  state.villages.put("v0", Village { name: "Kiptere", place: somewhere })
  state.scans.put(1, Scan { through: day, seed: 1 })
  state.tracks.put(1, Track { first_seen: day, last_seen: day, last_sighting: (1, 1) })
  cluster = Cluster {
    ..samples.cluster("armyworm", ["v0"], cases: 25),
    crops: List.filled_by(25, n => CropCount { crop: "crop {n.zero_pad(2)}", cases: 1 }),
  }

  shown = view(state, (1, 1), Sighting { number: 1, cluster })
  expect shown.crops.size == 25 and shown.other_crop_cases == 0
}

const problems: List<Slug> = ["armyworm", "blight"]
const village_ids: List<Text> = ["a", "b", "c", "d", "e", "f"]

fn state_with_lists() -> State {
  var state = State {}
  for id in problems { state.problems.put(id, Problem { name: "A problem" }) }
  for id in village_ids {
    state.villages.put(id, Village { name: "A village", place: somewhere })
  }

  state
}

// Adds a scan for any of 40 days, as a wrong clock could. Unless it fails, it reports some of ten
// clusters, each in any villages that its problem's others leave.
fn add_random_scan(edit state: State, edit rng: Rng) {
  scan = state.scans.size() + 1
  through = Date { year: 2026, month: 4, day: 1 }.plus_days(rng.below(40)) else panic("it's near")
  if rng.chance(0.2) {
    return state.scans.insert(scan, Scan { through, seed: 1, status: :failed })
  }

  var numbers = List.filled_by(10, n => n + 1), free = List.filled(2, village_ids), rank = 0
  rng.shuffle(edit numbers)
  for edit ids in free { rng.shuffle(edit ids) }
  for number in numbers.first_items(rng.below(6)) {
    edit ids = free[number % 2]
    if ids.is_empty() { continue }
    villages = ids.split_off(max(ids.size - 1 - rng.below(3), 0))
    rank += 1
    cluster = samples.cluster(problems[number % 2], villages)
    state.sightings.insert((scan, rank), Sighting { number, cluster })
    first_seen = state.tracks.get(number)?.first_seen else through
    state.tracks.put(number, Track { first_seen, last_seen: through, last_sighting: (scan, rank) })
  }

  summary = Summary { calls: 0, episodes: 0, clusters: rank }
  state.scans.insert(scan, Scan { through, seed: 1, status: :done(summary) })
}

fn share_a_village(a: ClusterView, b: ClusterView) -> Bool {
  a.problem == b.problem and a.villages.any(one => b.villages.any(other => one.id == other.id))
}

// A plain model of a list of days, which joins the scans' own lists as a coordinator would.
fn joined_by_hand(state: State, chosen: Int, days: Int) -> List<ClusterView> {
  last_day = list_scan(state, Wanted { scan: chosen, problem: none }).scan.through
  dates = List.filled_by(days, back => last_day.plus_days(-back))
  var all = List<ClusterView>()
  for (number, scan) in state.scans.all().to_list() {
    if number <= chosen and scan.status is :done(_) and dates.has(scan.through) {
      all = list_scan(state, Wanted { scan: number, problem: none }).items + all
    }
  }

  var joined = List<ClusterView>()
  for shown in all {
    is_last = not all.any(other => other.id == shown.id and other.scan > shown.scan)
    if is_last and not joined.any(other => share_a_village(shown, other)) { joined.push(shown) }
  }

  joined
}

test "a list of days is its scans' lists joined, whatever is scanned as it's read" (seed: u32) {
  var rng = random.new(seed), state = state_with_lists()
  while state.latest_done_scan() is none or rng.chance(0.93) {
    add_random_scan(edit state, edit rng)
  }

  chosen = state.latest_done_scan() else panic("the loop made one")
  days: Days = 1 + rng.below(28)
  problem: Slug? = if rng.chance(0.3) { problems[rng.below(2)] } else { none }
  own = list_scan(state, Wanted { scan: chosen, problem }).items
  joined =
    joined_by_hand(state, chosen, days).filter(it => problem is none or problem == it.problem)

  var wanted = Wanted { scan: none, problem, limit: 1 + rng.below(4) }, items = List<ClusterView>()
  loop {
    page = list_days(state, wanted, days)
    expect page.scan.id == chosen
    items.extend(page.items)
    add_random_scan(edit state, edit rng)
    wanted.from = page.next else break
    expect page.items.size == wanted.limit and items.size < joined.size
  }

  expect items == joined
  expect list_days(state, Wanted { scan: chosen, problem }, days).items == items
  expect items.first_items(own.size) == own
  for at, item in items {
    expect items[..at].all(earlier => earlier.id != item.id and not share_a_village(earlier, item))
  }
}
