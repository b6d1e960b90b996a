// Runs the scans in the background, one at a time and in the order that they were asked for.
import cores
import error
import logging
import tasks
import time { Date }
import server/http
import server/jobs
import server/saved_state { Tx }
import ./census { Census }
import ./days
import ./findings { Findings }
import ./identities { Memory, Report }
import ./state { database, Rise, Scan, State, Summary }

pub const usual_seed = 1

// A queue's jobs run in any order, so there's only ever one, which runs the oldest scan that waits.
// Saving that scan adds the job for the next.
data Scans {}
Scans is jobs.Queue { name = "scans" }

// A scan that keeps failing, as for lack of memory or a report too large to save, is marked as
// failed, so that it can't hold up the rest for ever.
const max_tries = 5

const job_options = jobs.Options {
  give_up: :not_ever,
  try_timeout: 2h,
  limits: tasks.Limits { cpu: :total(1h) },
}

pub fn start(edit router: http.Router<Text>) {
  router.background(() => Scans {}.run(database, :exact, run_next, save, job_options))

  // This is at midnight UTC, which is 3 a.m. in Kenya.
  router.background(() => jobs.every(database, "nightly scan", 24h, ask_nightly))
}

fn ask_nightly(edit state: State, edit tx: Tx) {
  _ = ask(edit state, edit tx, days.today(tx.now), usual_seed)
}

// Adds a scan of the weeks that end on `through`, and returns its number.
pub fn ask(edit state: State, edit tx: Tx, through: Date, seed: Int) -> Int {
  number = state.scans.size() + 1
  if state.oldest_waiting_scan() is none { add_job(edit tx) }
  state.scans.insert(number, Scan { through, seed })
  number
}

fn add_job(edit tx: Tx) { Scans {}.add(edit tx, "", "") }

// `result` is none if the scan couldn't finish.
data Outcome { number: Int, result: (Summary, Report, List<Rise>)? }

fn run_next(job: jobs.Job<Text>) -> Outcome {
  state = database.state()
  (number, scan) = state.oldest_waiting_scan() else panic("each job has a scan")
  if job.earlier_tries >= max_tries {
    logging.error("a scan is given up", [("scan", "{number}")])
    return Outcome { number, result: none }
  }

  // Only scans edit the tracks, so what's remembered now still holds when this one is saved.
  memory = cores.compute(() => Memory(state, scan.through)) else fail interrupted()
  census = cores.compute(() => Frozen.of(Census(state, scan.through))) else fail interrupted()
  result = cores.compute(() => {
    Findings { calls, episodes, clusters, rises } = Findings(census, scan.seed)
    summary = Summary { calls, episodes, clusters: clusters.size, rises: rises.size }
    (summary, memory.identify(clusters), rises)
  }) else fail interrupted()

  Outcome { number, result }
}

fn interrupted() -> error.Error { error.unavailable("the scan was interrupted") }

fn save(edit state: State, edit tx: Tx, _job: Text, outcome: Outcome) {
  var scan = state.scans.get(outcome.number) else panic("scans aren't removed")
  if scan.status is not :waiting { panic("a scan's job is saved once") }
  scan.status = :failed
  if outcome.result is some((summary, report, rises)) {
    scan.status = :done(summary)
    for at, rise in rises { state.rises.insert((outcome.number, at + 1), rise) }
    report.save(edit state, outcome.number, scan.through)
  }

  state.scans.put(outcome.number, scan)
  if state.oldest_waiting_scan() is not none { add_job(edit tx) }
}
