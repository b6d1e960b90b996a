// One village's calls in the weeks that a scan studies, and what they show about one problem.
import ./mix { Allowance, Evidence, Tally }

// A cluster covers the last 1 to 4 weeks, and the 12 before those show what's usual.
pub const recent_weeks = 4
pub const earlier_weeks = 12

pub type Weeks = Int where 1 <= it <= recent_weeks

// A village's calls. `weeks[0]` is the latest week.
pub data History {
  weeks: [Tally; recent_weeks] = [Tally {}; recent_weeks],
  earlier: Tally = Tally {},
}

pub fn History.in_week(self, week: Size) -> edit Tally {
  if week < recent_weeks { @weeks[week] } else { @earlier }
}

pub fn History.add_call(edit self, week: Size) {
  claim @all_calls() == (old self).all_calls() + 1 and @all_cases() == (old self).all_cases()
  claim every weeks: Weeks {
    @recent_calls(weeks) == (old self).recent_calls(weeks) + Int(week < weeks)
  }

  @in_week(week).calls += 1
}

// Marks one of a week's calls as a case.
pub fn History.add_case(edit self, week: Size) {
  claim @all_cases() == (old self).all_cases() + 1 and @all_calls() == (old self).all_calls()
  claim every weeks: Weeks {
    @recent_cases(weeks) == (old self).recent_cases(weeks) + Int(week < weeks)
      and @recent_calls(weeks) == (old self).recent_calls(weeks)
  }

  @in_week(week).cases += 1
}

pub fn History.recent(self, weeks: Weeks) -> Tally {
  claim result.cases == @recent_cases(weeks) and result.calls == @recent_calls(weeks)

  var total = Tally {}
  for week in @weeks[..weeks] { total = total.plus(week) }
  total
}

pub spec fn History.recent_cases(self, weeks: Weeks) -> Int {
  @weeks[..weeks].sum(week => week.cases)
}

pub spec fn History.recent_calls(self, weeks: Weeks) -> Int {
  @weeks[..weeks].sum(week => week.calls)
}

pub spec fn History.all_cases(self) -> Int { @weeks.sum(week => week.cases) + @earlier.cases }
pub spec fn History.all_calls(self) -> Int { @weeks.sum(week => week.calls) + @earlier.calls }

pub fn History.whole(self) -> Tally {
  claim result.cases == @all_cases() and result.calls == @all_calls()

  @recent(recent_weeks).plus(@earlier)
}

pub fn History.add_all(edit self, other: History) {
  for at, edit week in @weeks { week = week.plus(other.weeks[at]) }
  @earlier = @earlier.plus(other.earlier)
}

// Whether the problem has become more common in a village. One that had no calls before those weeks
// has no usual mix, so there any case puts its share up.
pub spec fn is_share_up(history: History, weeks: Weeks) -> Bool {
  cases = history.weeks[..weeks].sum(week => week.cases)
  calls = history.weeks[..weeks].sum(week => week.calls)
  if calls == history.all_calls() { return cases > 0 }
  cases * history.all_calls() > history.all_cases() * calls
}

// The cases that are expected in a village's last `weeks`, in millionths, as NOTES.md and README.md
// have the rule.
pub spec fn History.expected(
  self,
  borrowed_cases: Int,
  borrowed_calls: Int,
  weeks: Weeks,
  allowance: Allowance,
) -> Int {
  (cases, calls) = (@recent_cases(weeks), @recent_calls(weeks))
  at_past_share = mix.at_share(borrowed_calls, @all_cases() - cases, @all_calls() - calls)
  compared_cases = @all_cases() + max(borrowed_cases, at_past_share)
  others = @all_calls() + borrowed_calls - compared_cases
  added = mix.rival_calls_added(allowance, compared_cases, others, others - (calls - cases))
  mix.at_share(
    calls * mix.unit,
    compared_cases + allowance.cases,
    compared_cases + allowance.cases + others + added,
  )
}

// Returns the calls that a village's last `weeks` are compared with, which include them, and the
// `allowance` that the seasons would have added to its past.
pub fn History.compared_with(self, borrowed: Tally, weeks: Weeks, allowance: Allowance) -> Tally {
  recent = @recent(weeks)
  mix.with_allowance(recent, mix.compared_with(recent, @whole(), borrowed), allowance)
}

pub fn History.evidence(self, borrowed: Tally, weeks: Weeks, allowance: Allowance) -> Evidence {
  claim if result.recent.cases * mix.unit > result.expected { is_share_up(self, weeks) }
  claim result.recent.cases <= @recent_cases(weeks)
  claim result.recent.cases * mix.unit - result.expected
    == @recent_cases(weeks) * mix.unit - @expected(borrowed.cases, borrowed.calls, weeks, allowance)

  // What the seasons add to borrowed calls counts as borrowed too.
  (recent, compared) = (@recent(weeks), @compared_with(borrowed, weeks, allowance))
  var all_borrowed = borrowed.calls
  if allowance != Allowance {} and borrowed.calls > 0 {
    past = @whole().calls - recent.calls + borrowed.calls
    all_borrowed = borrowed.calls * (compared.calls - recent.calls) / past
  }

  mix.evidence(recent, compared, all_borrowed)
}
