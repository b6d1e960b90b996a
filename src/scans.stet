// The routes that ask for scans and follow their progress.
import error
import json { Json }
import time { Date }
import server/http { Request, Response }
import server/verbs { Verbs }
import ./access { Coordinator }
import ./days
import ./paging { Page, Wanted }
import ./scanner
import ./state { database, Scan, Summary }

pub fn add_routes(edit router: http.Router<Text>) {
  router.read("GET /scans", list)
  router.read("GET /scans/:id", show)
  router.write("POST /scans", ask)
}

// The counts are left out until the scan is done, and `rises` also if it never looked for any.
pub data ScanView {
  id: Int,
  through: Date,
  seed: Int,
  status: Text,
  calls: Int?,
  episodes: Int?,
  clusters: Int?,
  rises: Int?,
}

pub ScanView is Json

pub fn view(id: Int, scan: Scan) -> ScanView {
  summary: Summary? = if scan.status is :done(counts) { counts } else { none }
  ScanView {
    id,
    through: scan.through,
    seed: scan.seed,
    status: scan.status.word(),
    calls: summary?.calls,
    episodes: summary?.episodes,
    clusters: summary?.clusters,
    rises: summary?.rises,
  }
}

fn list(_: Coordinator, request: Request, wanted: Wanted) -> Page<ScanView> {
  database.read(request, state => {
    rows = state.scans.all().reversed()
    page = rows.page(wanted.from, wanted.limit, (id, scan) => view(id, scan))
    Page { items: page.items, next: page.next }
  })
}

fn show(_: Coordinator, id: Int) -> ScanView {
  view(id, error.found(database.state().scans.get(id)))
}

data NewScan is Json { through: Date?, seed: Int = scanner.usual_seed }

fn ask(by: Coordinator, request: Request, new: NewScan) -> Response {
  database.write(request, by.caller, (state, tx) => {
    through = days.given_or_today("through", new.through, tx.now)

    // Clusters are followed forward in time. Today is always allowed, so that a scan made while the
    // clock was wrong can't block the later ones.
    if state.scans.get(state.scans.size()) is some(last) {
      if through.is_before(last.through) and through != days.today(tx.now) {
        fail error.conflict("a later day has already been scanned", code: "out_of_order")
      }
    }

    id = scanner.ask(edit state, edit tx, through, new.seed)
    http.json_of(202, view(id, error.found(state.scans.get(id))))
  })
}
