test "a scan gets its job only when the one before it has ended, so it has all of its own tries" {
  day = Date { year: 2027, month: 3, day: 1 }
  var state = State {}, asking = saved_state.fake_tx("chege", Moment.epoch())
  for _ in 0..2 { _ = ask(edit state, edit asking, day, usual_seed) }
  expect Scans {}.count_for(asking, "") == 1

  for (number, jobs_added) in [(1, 1), (2, 0)] {
    var saving = saved_state.fake_tx("", Moment.epoch())
    save(edit state, edit saving, "", Outcome { number, result: none })
    expect state.scans.get(number)?.status is some(:failed)
    expect Scans {}.count_for(saving, "") == jobs_added
  }
}
