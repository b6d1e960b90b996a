// The routes that show coordinators what the scans found.
import error
import json { Json }
import time { Date }
import server/http { Request }
import server/verbs { Verbs }
import ./access { Coordinator }
import ./confirmations
import ./lookback { Days }
import ./paging
import ./reports { to_hundredths, ScanPage, Wanted }
import ./scans
import ./shuffles
import ./state { database, Sighting, State, Track }

pub fn add_routes(edit router: http.Router<Text>) {
  router.read("GET /clusters", list)
  router.read("GET /clusters/:id", show)
}

data VillageView {
  id: Text,
  name: Text,
  cases: Int,
  calls: Int,
  earlier_cases: Int,
  earlier_calls: Int,
  confirmed: Int,
  not_found: Int,
}

data CropView { crop: Text, cases: Int }

data ClusterView is Json {
  id: Int,
  scan: Int,
  rank: Int,
  problem: Text,
  first_seen: Date,
  since: Date,
  through: Date,
  cases: Int,
  calls: Int,
  earlier_cases: Int,
  earlier_calls: Int,
  expected: F64,
  score: F64,
  p_value: F64,
  in_season: Bool,
  confirmed: Int,
  not_found: Int,
  latitude: F64,
  longitude: F64,
  radius_km: F64,
  villages: List<VillageView>,
  crops: List<CropView>,
  other_crop_cases: Int,
}

fn view(state: State, key: (Int, Int), sighting: Sighting) -> ClusterView {
  Sighting { number, cluster } = sighting
  scan = state.scans.get(key.0) else panic("scans aren't removed")
  track = state.tracks.get(number) else panic("tracks aren't removed")
  villages = cluster.villages.map(it => VillageView {
    id: it.id,
    name: state.villages.get(it.id)?.name else panic("villages aren't removed"),
    cases: it.cases,
    calls: it.calls,
    earlier_cases: it.earlier_cases,
    earlier_calls: it.earlier_calls,
    confirmed: confirmations.count(
      state,
      cluster.problem,
      it.id,
      found: true,
      scan_day: scan.through,
    ),
    not_found: confirmations.count(
      state,
      cluster.problem,
      it.id,
      found: false,
      scan_day: scan.through,
    ),
  })

  cases = villages.sum(it => it.cases)
  ClusterView {
    id: number,
    scan: key.0,
    rank: key.1,
    problem: cluster.problem,
    first_seen: track.first_seen,
    since: reports.since(scan, cluster.weeks),
    through: scan.through,
    cases,
    calls: villages.sum(it => it.calls),
    earlier_cases: villages.sum(it => it.earlier_cases),
    earlier_calls: villages.sum(it => it.earlier_calls),
    expected: to_hundredths(cluster.expected),
    score: to_hundredths(cluster.score),
    p_value: shuffles.p_value(cluster.matches),
    in_season: cluster.in_season,
    confirmed: villages.sum(it => it.confirmed),
    not_found: villages.sum(it => it.not_found),
    latitude: cluster.center.latitude,
    longitude: cluster.center.longitude,
    radius_km: to_hundredths(cluster.radius_km),
    villages,
    crops: cluster.crops.map(it => CropView { crop: it.crop, cases: it.cases }),
    other_crop_cases: cases - cluster.crops.sum(it => it.cases),
  }
}

data WantedDays { days: Days? }
WantedDays is http.Query { null_is_none = false }

fn list(
  _: Coordinator,
  request: Request,
  wanted: Wanted,
  span: WantedDays,
) -> ScanPage<ClusterView> {
  database.read(request, state => {
    if span.days is some(days) { list_days(state, wanted, days) } else { list_scan(state, wanted) }
  })
}

fn list_scan(state: State, wanted: Wanted) -> ScanPage<ClusterView> {
  (number, scan) = wanted.done_scan(state)
  rows = state.sightings.all().under(number)
  page = rows.page(wanted.from, wanted.limit, (key, sighting) => {
    if not wanted.includes(sighting.cluster.problem) { return none }
    view(state, key, sighting)
  })

  ScanPage { scan: scans.view(number, scan), items: page.items, next: page.next }
}

fn list_days(state: State, asked: Wanted, days: Days) -> ScanPage<ClusterView> {
  wanted = resumed(state, asked)
  (number, scan) = wanted.done_scan(state)
  within = lookback.scans_within(state, number, days)
  oldest = within.last() else panic("the chosen scan is one of them")
  listed = lookback.listed(state, within)
  rows = state.sightings.all_by(it => it.newest_first).from(-number).through(-oldest)
  page = rows.page(wanted.from, wanted.limit, (key, sighting) => {
    if not listed.has(key) or not wanted.includes(sighting.cluster.problem) { return none }
    view(state, key, sighting)
  })

  next = page.next.map(cursor => "{number}.{cursor}")
  ScanPage { scan: scans.view(number, scan), items: page.items, next }
}

// With `days`, a cursor begins with its list's scan, and later pages stay with that one. A newer
// scan's list would repeat some clusters or skip others. Any other cursor gets the first page.
fn resumed(state: State, asked: Wanted) -> Wanted {
  (head, rest) = asked.from.cut('.')
  if head.to_int() is some(number) and rest is some(from) {
    is_done = state.scans.get(number)?.status is some(:done(_))
    if is_done and (asked.scan is none or asked.scan == number) {
      return Wanted { ..asked, scan: number, from }
    }
  }

  Wanted { ..asked, from: "" }
}

type Activity = active | faded | merged

// `items` is the cluster as each scan found it, newest first.
data Story {
  id: Int,
  status: Activity,
  first_seen: Date,
  last_seen: Date,
  merged_into: Int?,
  items: List<ClusterView>,
  next: Text?,
}

Story is Json { writes_null = true }

fn show(_: Coordinator, request: Request, id: Int, wanted: paging.Wanted) -> Story {
  database.read(request, state => {
    Track { first_seen, last_seen, last_sighting, merged_into } = error.found(state.tracks.get(id))
    var status = Activity.faded
    if state.latest_done_scan() == last_sighting.0 { status = :active }
    if merged_into is not none { status = :merged }

    rows = state.sightings.all_by(it => it.number).under(id).reversed()
    page = rows.page(wanted.from, wanted.limit, (key, sighting) => view(state, key, sighting))
    Story { id, status, first_seen, last_seen, merged_into, items: page.items, next: page.next }
  })
}
