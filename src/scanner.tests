test "a scan gets its job only when the one before it has ended, so it has all of its own tries" {
  day = Date { year: 2027, month: 3, day: 1 }
  var state = State {}, asking = saved_state.fake_tx("chege", Moment.epoch())
  for _ in 0..2 { _ = ask(edit state, edit asking, day, usual_seed) }
  expect Scans {}.count_for(asking, "") == 1

  for (number, jobs_added) in [(1, 1), (2, 0)] {
    var saving = saved_state.fake_tx("", Moment.epoch())
    save(edit state, edit saving, "", Outcome { number, result: none })
    expect state.scans.get(number)?.status is some(:failed)
    expect Scans {}.count_for(saving, "") == jobs_added
  }
}

pub type Trouble = failure | panic | refused_save | long_work

// Runs the real queue, with trouble in the first scan's first `bad_tries` tries.
pub fn run_with_trouble(trouble: Trouble, bad_tries: Int) {
  Scans {}.run(
    database,
    :exact,
    job => {
      outcome = run_next(job)
      is_bad = outcome.number == 1 and outcome.result is not none and job.earlier_tries < bad_tries
      if is_bad and trouble is :failure { fail interrupted() }
      if is_bad and trouble is :panic { panic("the scan has a bug") }

      // A shutdown ends this as it does `cores.compute`.
      if is_bad and trouble is :long_work and tasks.sleep(1h) is :canceled { fail interrupted() }
      (outcome, is_bad and trouble is :refused_save)
    },
    (state, tx, job, (outcome, breaks_a_rule)) => {
      save(edit state, edit tx, job, outcome)
      if breaks_a_rule { state.villages.remove("v0") }
    },
    job_options,
  )
}
