// The route that shows coordinators which problems have risen nearly everywhere.
import error
import json { Json }
import time { Date }
import server/http { Request }
import server/verbs { Verbs }
import ./access { Coordinator }
import ./reports { to_hundredths, ScanPage, Wanted }
import ./scans
import ./state { database, Rise, Scan }

pub fn add_routes(edit router: http.Router<Text>) { router.read("GET /rises", list) }

data RiseView is Json {
  problem: Text,
  since: Date,
  squares: Int,
  risen: Int,
  cases: Int,
  usual: F64,
  allowed_for: Bool,
}

fn view(scan: Scan, rise: Rise) -> RiseView {
  RiseView {
    problem: rise.problem,
    since: reports.since(scan, rise.weeks),
    squares: rise.squares,
    risen: rise.risen,
    cases: rise.cases,
    usual: to_hundredths(rise.usual),
    allowed_for: rise.allowed_for,
  }
}

fn list(_: Coordinator, request: Request, wanted: Wanted) -> ScanPage<RiseView> {
  database.read(request, state => {
    (number, scan) = wanted.done_scan(state)
    shown = scans.view(number, scan)
    if shown.rises is none {
      fail error.conflict("that scan didn't look for rises", code: "not_looked_for")
    }

    page = state.rises.all().under(number).page(wanted.from, wanted.limit, (_, rise) => {
      if not wanted.includes(rise.problem) { return none }
      view(scan, rise)
    })

    ScanPage { scan: shown, items: page.items, next: page.next }
  })
}
