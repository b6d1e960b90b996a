// The routes that show coordinators what the scans found.
import error
import json { Json }
import time { Date }
import server/http { Request }
import server/verbs { Verbs }
import ./access { Coordinator }
import ./catalog
import ./paging { PageSize }
import ./scans { ScanView }
import ./shuffles
import ./state { database, Cluster, Scan, Slug, State }

pub fn add_routes(edit router: http.Router<Text>) { router.read("GET /clusters", list) }

data VillageView { id: Text, name: Text, cases: Int, calls: Int }
data CropView { crop: Text, cases: Int }

data ClusterView {
  rank: Int,
  problem: Text,
  since: Date,
  through: Date,
  cases: Int,
  expected: F64,
  calls: Int,
  score: F64,
  p_value: F64,
  latitude: F64,
  longitude: F64,
  radius_km: F64,
  villages: List<VillageView>,
  crops: List<CropView>,
}

fn to_hundredths(number: F64) -> F64 { (number * 100.0).round() / 100.0 }

fn view(state: State, scan: Scan, rank: Int, cluster: Cluster) -> ClusterView {
  ClusterView {
    rank,
    problem: cluster.problem,
    since: scan.through.plus_days(1 - 7 * cluster.weeks) else panic("a scan's day is after year 0"),
    through: scan.through,
    cases: cluster.villages.sum(it => it.cases),
    expected: to_hundredths(cluster.expected),
    calls: cluster.villages.sum(it => it.calls),
    score: to_hundredths(cluster.score),
    p_value: shuffles.p_value(cluster.matches),
    latitude: cluster.center.latitude,
    longitude: cluster.center.longitude,
    radius_km: to_hundredths(cluster.radius_km),
    villages: cluster.villages.map(it => {
      village = state.villages.get(it.id) else panic("villages aren't removed")
      VillageView { id: it.id, name: village.name, cases: it.cases, calls: it.calls }
    }),
    crops: cluster.crops.map(it => CropView { crop: it.crop, cases: it.cases }),
  }
}

data Wanted is http.Query { scan: Int?, problem: Slug?, from: Text = "", limit: PageSize = 50 }

data Report { scan: ScanView, items: List<ClusterView>, next: Text? }
Report is Json { writes_null = true }

// A scan that isn't done gets an error and not an empty list, which would read as an all-clear.
fn list(_: Coordinator, request: Request, wanted: Wanted) -> Report {
  database.read(request, state => {
    number = wanted.scan else state.latest_done_scan() else fail not_done()
    scan = error.found(state.scans.get(number))
    if scan.status is not :done(_) { fail not_done() }
    if wanted.problem is some(problem) { catalog.check_problem(state, problem) }

    rows = state.sightings.all().under(number)
    page = rows.page(wanted.from, wanted.limit, ((_, rank), cluster) => {
      if wanted.problem is some(problem) and cluster.problem != problem { return none }
      view(state, scan, rank, cluster)
    })

    Report { scan: scans.view(number, scan), items: page.items, next: page.next }
  })
}

fn not_done() -> error.Error {
  error.conflict("there's no finished scan to show", code: "not_done")
}
