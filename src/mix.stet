// How strongly a circle of villages suggests that one problem's share of calls has gone up. In this
// module and those that build on it, a call is one that began an episode.

// One or two cases are never a cluster, however unlikely they are.
pub const min_cases = 3

// Expected cases are counted in millionths and not as floats. So a circle's total doesn't depend on
// the order of its villages, and rounding can't make an unchanged share look higher.
pub const unit = 1_000_000

pub fn to_float(millionths: Int) -> F64 { F64(millionths) / F64(unit) }

// Up to a billion cases, a float doesn't round a shortfall away.
pub proof fn float_stays_below(millionths: Size, cases: Size) {
  require millionths < cases * unit, cases <= 1_000_000_000
  claim to_float(millionths) < F64(cases)
}

// `cases` is how many of the calls were about the problem.
pub data Tally { cases: Size = 0, calls: Size = 0 } where cases <= calls

pub fn Tally.plus(self, other: Tally) -> Tally {
  Tally { cases: @cases + other.cases, calls: @calls + other.calls }
}

// Returns how many of the calls were about other problems.
pub fn Tally.others(self) -> Size { @calls - @cases }

// The cases that `calls` calls would have if `cases` in every `out_of` were cases, rounded up.
pub spec fn at_share(calls: Int, cases: Int, out_of: Int) -> Int {
  if out_of <= 0 { 0 } else { (cases * calls + out_of - 1) / out_of }
}

// A share that's no lower gives no fewer cases.
pub proof fn higher_share_gives_more(calls: Int, lower: Tally, higher: Tally) {
  require calls >= 0, calls == 0 or higher.calls > 0, not has_larger_share(lower, higher)
  claim at_share(calls, higher.cases, higher.calls) >= at_share(calls, lower.cases, lower.calls)

  if calls == 0 or lower.calls == 0 { return }
  spec most = at_share(calls, higher.cases, higher.calls)
  prove most * higher.calls >= higher.cases * calls
}

// Returns `calls` calls with this share of cases, rounded up.
pub fn Tally.scaled_to(self, calls: Size) -> Tally {
  require @calls > 0
  claim result.calls == calls and result.cases * @calls >= @cases * calls
  claim result.cases == at_share(calls, @cases, @calls)

  Tally { cases: (@cases * calls + @calls - 1) / @calls, calls }
}

pub spec fn has_larger_share(part: Tally, whole: Tally) -> Bool {
  part.cases * whole.calls > whole.cases * part.calls
}

// Returns the cases that `calls` calls would have at the share in `whole`, in millionths, rounded
// up.
pub fn expected_cases(calls: Size, whole: Tally) -> Size {
  require calls <= whole.calls
  claim result * whole.calls >= calls * whole.cases * unit
  claim result == at_share(calls * unit, whole.cases, whole.calls)

  if calls == 0 { return 0 }
  Int((i128(calls) * whole.cases * unit + whole.calls - 1) / whole.calls)
}

// Returns the calls that a village's `recent` ones are compared with, which are its `own`
// (including the recent ones) and those that it has `borrowed`. If its own past has the higher
// share, the borrowed calls count at that share, so they can't make its usual mix look unusual.
pub fn compared_with(recent: Tally, own: Tally, borrowed: Tally) -> Tally {
  require recent.cases <= own.cases and recent.calls - recent.cases <= own.calls - own.cases
  claim result.calls == own.calls + borrowed.calls and result.cases >= own.cases + borrowed.cases
  claim result.cases - own.cases == max(
    borrowed.cases,
    at_share(borrowed.calls, own.cases - recent.cases, own.calls - recent.calls),
  )

  claim if recent.calls < own.calls and has_larger_share(recent, result) {
    has_larger_share(recent, own)
  }

  past = Tally { cases: own.cases - recent.cases, calls: own.calls - recent.calls }
  is_past_higher = past.cases * borrowed.calls > borrowed.cases * past.calls
  added = if is_past_higher { past.scaled_to(borrowed.calls) } else { borrowed }
  proof adding_a_higher_share(recent, past, added)
  own.plus(added)
}

// A share that's above `past` and `added` together is above `past`, the lower of the two.
proof fn adding_a_higher_share(recent: Tally, past: Tally, added: Tally) {
  require not has_larger_share(past, added)

  spec cases = past.cases + added.cases
  spec calls = past.calls + added.calls
  claim if past.calls > 0 and recent.cases * calls > cases * recent.calls {
    has_larger_share(recent, past)
  }
}

// The cases that a season would have added to a village's past, and the calls that its rivals
// would have, which are other problems' seasons. That's negative if they've waned since.
pub data Allowance { cases: Size = 0, rival_calls: Int = 0 }

// How many of an allowance's `rival_calls` are added to calls that have that many `cases` and
// `others`. They never lower the share of cases, or take away any but the `past_others`.
pub spec fn rival_calls_added(
  allowance: Allowance,
  cases: Int,
  others: Int,
  past_others: Int,
) -> Int {
  if allowance.rival_calls * cases > allowance.cases * others and cases > 0 {
    return allowance.cases * others / cases
  }

  max(allowance.rival_calls, -past_others)
}

// Returns the calls that a village's `recent` ones are compared with in a season. `usual` is those
// that they would be otherwise, which include them.
pub fn with_allowance(recent: Tally, usual: Tally, allowance: Allowance) -> Tally {
  require recent.others() <= usual.others()
  claim result.cases == usual.cases + allowance.cases
  claim result.others() - usual.others()
    == rival_calls_added(allowance, usual.cases, usual.others(), usual.others() - recent.others())

  claim not has_larger_share(usual, result)

  // A rival that has waned can take back only calls from the past.
  past_others = usual.others() - recent.others()
  var rival_calls = max(allowance.rival_calls, -past_others)

  // With more than this, the added calls would have a lower share of cases than the usual ones.
  if rival_calls * usual.cases > allowance.cases * usual.others() {
    rival_calls = allowance.cases * usual.others() / usual.cases
  }

  Tally { cases: usual.cases + allowance.cases, calls: usual.calls + allowance.cases + rival_calls }
}

// The sums over some villages of their recent calls, of the calls that those are compared with
// (which include the recent ones), and of their expected cases.
pub data Evidence {
  recent: Tally = Tally {},
  whole: Tally = Tally {},
  expected: Size = 0,
  borrowers: Borrowers = Borrowers {},
}

// The recent and the compared calls of just the villages that borrowed. `borrowed` is how many of
// the compared calls they borrowed, and `most_borrowed` the most that any one of them did.
pub data Borrowers {
  recent: Size = 0,
  whole: Size = 0,
  borrowed: Size = 0,
  most_borrowed: Size = 0,
}

fn Borrowers.plus(self, other: Borrowers) -> Borrowers {
  Borrowers {
    recent: @recent + other.recent,
    whole: @whole + other.whole,
    borrowed: @borrowed + other.borrowed,
    most_borrowed: max(@most_borrowed, other.most_borrowed),
  }
}

// Returns one village's evidence. Each village is expected to keep its own share, so it makes no
// difference which of a circle's villages call more often.
pub fn evidence(recent: Tally, whole: Tally, borrowed: Size = 0) -> Evidence {
  require recent.calls <= whole.calls
  claim if result.recent.cases * unit > result.expected { has_larger_share(recent, whole) }

  // A village that's left out has just the cases that are expected.
  claim result.recent.cases <= recent.cases
  claim if recent.cases <= whole.cases
      and recent.calls - recent.cases <= whole.calls - whole.cases {
    result.recent.cases * unit - result.expected
      == recent.cases * unit - at_share(recent.calls * unit, whole.cases, whole.calls)
  }

  // If every shuffle would give the same count, the village would only blur the others' evidence.
  is_informative = 0 < recent.calls < whole.calls and 0 < whole.cases < whole.calls
  if not is_informative { return Evidence {} }
  expected = expected_cases(recent.calls, whole)
  if borrowed == 0 { return Evidence { recent, whole, expected } }
  borrowers = Borrowers {
    recent: recent.calls,
    whole: whole.calls,
    borrowed,
    most_borrowed: borrowed,
  }

  Evidence { recent, whole, expected, borrowers }
}

pub fn Evidence.plus(self, other: Evidence) -> Evidence {
  Evidence {
    recent: @recent.plus(other.recent),
    whole: @whole.plus(other.whole),
    expected: @expected + other.expected,
    borrowers: @borrowers.plus(other.borrowers),
  }
}

// Returns how many more cases there are than expected.
pub fn Evidence.excess(self) -> F64 { to_float(@recent.cases * unit - @expected) }

// Returns the recent cases, recent other calls, earlier cases and earlier other calls that there
// would be if `cases` millionths of the cases were recent.
pub fn Evidence.cells(self, cases: Int) -> [F64; 4] {
  earlier_cases = @whole.cases * unit - cases
  earlier_calls = (@whole.calls - @recent.calls) * unit
  others = @recent.calls * unit - cases
  [
    to_float(cases),
    to_float(others),
    to_float(earlier_cases),
    to_float(earlier_calls - earlier_cases),
  ]
}

// How much the cases among `recent` calls vary by chance, when those are some of `whole` calls.
fn variance(recent: Int, whole: Int) -> F64 { F64(recent) * (1.0 - F64(recent) / F64(whole)) }

// Neighbors borrow much the same calls, which the sums count again for each of them. Returns how
// many times too large that makes a score, which is 1 unless two or more villages borrowed. The
// borrowers' part is worked out alone, since another village's long history does nothing for them.
fn Evidence.overcount(self) -> F64 {
  Borrowers { recent, whole, borrowed, most_borrowed } = @borrowers
  if borrowed == most_borrowed { return 1.0 }
  times = variance(recent, whole) / variance(recent, whole - borrowed + most_borrowed)
  1.0 + (times - 1.0) * variance(recent, whole) / variance(@recent.calls, @whole.calls)
}

// Returns the log-likelihood ratio of the four cells, with borrowed calls counted once, or none
// unless there are more cases than expected.
//
// In a season, what's expected also has the error of the `season_calls` that the season was worked
// out from. All of a circle's villages share that error, so it counts most against a busy circle.
pub fn Evidence.score(self, season_calls: Size? = none) -> F64? {
  claim (result is not none) == (@recent.cases >= 3 and @recent.cases * unit > @expected)

  if @recent.cases < min_cases or @recent.cases * unit <= @expected { return none }
  doubt = season_calls.map(calls => variance(@recent.calls, @whole.calls) / F64(calls)) else 0.0
  @unscaled_score() / (@overcount() + doubt)
}

// This is 0 unless there are more cases than expected. By the log sum inequality, a circle's is at
// most the sum of its villages', and scaling only lowers it.
pub fn Evidence.unscaled_score(self) -> F64 {
  if @recent.cases * unit <= @expected { return 0.0 }
  (observed, expected) = (@cells(@recent.cases * unit), @cells(@expected))
  var total = 0.0
  for at, count in observed {
    if count > 0.0 { total += count * (count / expected[at]).ln() }
  }

  total
}
