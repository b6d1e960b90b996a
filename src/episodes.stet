// Which calls count. A farm's calls about one problem form an episode, and only the first counts.
import time { DayNumber }

// An episode goes on for as long as the farm's next call comes within this many days. The claims
// spell the number out, so that a slip here fails a proof (soundness.stet).
pub const gap_days = 21

// A call, with numbers in place of its names.
pub data Heard { farm: Size, problem: Size, crop: Size, village: Size, day: DayNumber }

spec fn repeats(later: Heard, earlier: Heard) -> Bool {
  later.farm == earlier.farm and later.problem == earlier.problem and later.day - earlier.day <= 21
}

// Returns whether each call begins an episode. The calls are in order of their days.
pub fn beginnings(calls: [Heard]) -> List<Bool> {
  require calls.map(call => call.day).is_sorted()
  claim result.size == calls.size

  // A call counts exactly when it repeats no earlier one.
  claim every at in 0..calls.size {
    result[at] == not calls[..at].any(earlier => repeats(calls[at], earlier))
  }

  var begins = List<Bool>(), last_days = Map<(Int, Int), DayNumber>()
  for done, call in calls {
    invariant begins.size == done
    invariant every at in 0..done {
      begins[at] == not calls[..at].any(earlier => repeats(calls[at], earlier))
    }

    // `last_days` has the day of each farm's latest call about each problem.
    invariant every earlier in calls[..done] {
      last_days.get((earlier.farm, earlier.problem)) is some(last) and earlier.day <= last
    }

    invariant every key, last in last_days {
      calls[..done].any(earlier => (earlier.farm, earlier.problem) == key and earlier.day == last)
    }

    subject = (call.farm, call.problem)
    is_repeat = last_days.get(subject) is some(last) and call.day - last <= gap_days
    begins.push(not is_repeat)
    last_days[subject] = call.day
  }

  begins
}
