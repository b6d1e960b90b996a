// Adds up the calls that count, by village and week.
import time { DayNumber }
import ./episodes { Heard }
import ./history { History, Weeks }

// The seven days that end on `through` are week 0.
pub fn week_of(call: Heard, through: DayNumber) -> Size { (through - call.day) / 7 }

// How many of `calls` came from a village in the `weeks` that end on `through`.
pub spec fn count(calls: [Heard], village: Int, weeks: Int, through: Int) -> Int {
  calls.count(call => call.village == village and through - call.day < 7 * weeks)
}

pub spec fn has_calls(history: History, calls: [Heard], village: Int, through: Int) -> Bool {
  history.all_calls() == count(calls, village, 16, through) and every weeks: Weeks {
    history.recent_calls(weeks) == count(calls, village, weeks, through)
  }
}

pub spec fn has_cases(history: History, cases: [Heard], village: Int, through: Int) -> Bool {
  history.all_cases() == count(cases, village, 16, through) and every weeks: Weeks {
    history.recent_cases(weeks) == count(cases, village, weeks, through)
  }
}

pub spec fn are_studied(calls: [Heard], through: Int) -> Bool {
  every call in calls { 0 <= through - call.day < 112 }
}

// Returns each village's history, with no cases.
pub fn of_calls(calls: [Heard], villages: Size, through: DayNumber) -> List<History> {
  proved require are_studied(calls, through)
  claim result.size == villages
  claim every village, history in result {
    has_calls(history, calls, village, through) and has_no_cases(history)
  }

  var histories = List.filled(villages, History {})
  for done, call in calls {
    invariant every village, history in histories {
      has_calls(history, calls[..done], village, through) and has_no_cases(history)
    }

    histories[call.village].add_call(week_of(call, through))
  }

  histories
}

pub spec fn has_no_cases(history: History) -> Bool { history.all_cases() == 0 }

// Returns the histories of one problem. `cases` is those of the calls that were about it.
pub fn with_cases(of_calls: [History], cases: [Heard], through: DayNumber) -> List<History> {
  proved require are_studied(cases, through) and of_calls.all(history => has_no_cases(history))
  claim result.size == of_calls.size
  claim every village, history in result {
    has_cases(history, cases, village, through) and has_same_calls(history, of_calls[village])
  }

  var histories = copy of_calls
  for done, case in cases {
    invariant every village, history in histories {
      has_cases(history, cases[..done], village, through)
        and has_same_calls(history, of_calls[village])
    }

    histories[case.village].add_case(week_of(case, through))
  }

  histories
}

pub spec fn has_same_calls(a: History, b: History) -> Bool {
  a.all_calls() == b.all_calls()
    and every weeks: Weeks { a.recent_calls(weeks) == b.recent_calls(weeks) }
}

// Returns the calls about each problem.
pub fn by_problem(calls: [Heard], problems: Size) -> List<List<Heard>> {
  claim result.size == problems
  claim every problem, cases in result { cases == calls.filter(call => call.problem == problem) }

  var groups = List.filled(problems, List<Heard>())
  for call in calls { groups[call.problem].push(call) }

  groups
}
