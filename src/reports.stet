// How a finished scan's clusters or rises are asked for and sent.
import error
import json { Json }
import time { Date }
import server/http
import ./catalog
import ./paging { PageSize }
import ./scans { ScanView }
import ./state { Scan, Slug, State }

pub data Wanted is http.Query { scan: Int?, problem: Slug?, from: Text = "", limit: PageSize = 50 }

// A page of a scan's clusters or rises.
pub data ScanPage<T> { scan: ScanView, items: List<T>, next: Text? }
pub ScanPage<T: Json> is Json { writes_null = true }

// Returns the scan that's wanted, and its number. One that isn't done gets an error and not an
// empty list, which would read as an all-clear.
pub fn Wanted.done_scan(self, state: State) -> (Int, Scan) {
  number = @scan else state.latest_done_scan() else fail not_done()
  scan = error.found(state.scans.get(number))
  if scan.status is not :done(_) { fail not_done() }
  if @problem is some(problem) { catalog.check_problem(state, problem) }
  (number, scan)
}

fn not_done() -> error.Error {
  error.conflict("there's no finished scan to show", code: "not_done")
}

pub fn Wanted.includes(self, problem: Str) -> Bool { @problem is none or @problem == problem }

// Returns the first day of a scan's last `weeks`.
pub fn since(scan: Scan, weeks: Int) -> Date {
  scan.through.plus_days(1 - 7 * weeks) else panic("a scan's day is after year 0")
}

pub fn to_hundredths(number: F64) -> F64 { (number * 100.0).round() / 100.0 }
