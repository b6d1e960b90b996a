// One problem's calls in every village, what each village is compared with, and how they're
// shuffled.
import random { Rng }
import ./lending { Lending }
import ./mix { Evidence, Tally }

// A cluster covers the last 1 to 4 weeks, and the 12 before those show what's usual.
pub const recent_weeks = 4
pub const earlier_weeks = 12

pub type Weeks = Int where 1 <= it <= recent_weeks

// A village's calls. `weeks[0]` is the latest week.
pub data History {
  weeks: [Tally; recent_weeks] = [Tally {}; recent_weeks],
  earlier: Tally = Tally {},
}

pub fn History.in_week(self, week: Size) -> edit Tally {
  if week < recent_weeks { @weeks[week] } else { @earlier }
}

pub fn History.recent(self, weeks: Weeks) -> Tally {
  claim result.cases == @weeks[..weeks].sum(week => week.cases)
  claim result.calls == @weeks[..weeks].sum(week => week.calls)

  var total = Tally {}
  for week in @weeks[..weeks] { total = total.plus(week) }
  total
}

spec fn History.all_cases(self) -> Int { @weeks.sum(week => week.cases) + @earlier.cases }
spec fn History.all_calls(self) -> Int { @weeks.sum(week => week.calls) + @earlier.calls }

pub fn History.whole(self) -> Tally {
  claim result.cases == @all_cases() and result.calls == @all_calls()

  @recent(recent_weeks).plus(@earlier)
}

// Whether the problem has become more common in a village. One that had no calls before those weeks
// has no usual mix, so there any case is a rise.
pub spec fn has_risen(history: History, weeks: Weeks) -> Bool {
  cases = history.weeks[..weeks].sum(week => week.cases)
  calls = history.weeks[..weeks].sum(week => week.calls)
  if calls == history.all_calls() { return cases > 0 }
  cases * history.all_calls() > history.all_cases() * calls
}

// `pools` has the sum of each pool's calls, and is indexed by the pool's founder.
pub type Survey {
  pub readonly histories: List<History>,
  lending: Frozen<Lending>,
  pools: List<Tally>,
}

pub fn Survey.new(take histories: List<History>, lending: Frozen<Lending>) -> Survey {
  claim result.histories == histories

  var pools = List.filled(histories.size, Tally {})
  for village, history in histories {
    edit pool = pools[lending.pool_of[village]]
    pool = pool.plus(history.whole())
  }

  Survey { histories, lending, pools }
}

// Returns the sum of the earlier calls that a village borrows. `histories` is the real ones or a
// shuffle of them.
pub fn Survey.borrowed(self, village: Size, histories: [History]) -> Tally {
  var total = Tally {}
  for loan in @lending.loans[village] {
    total = total.plus(histories[loan.lender].earlier.scaled_to(loan.calls))
  }

  total
}

// Returns the calls that a village's last `weeks` are compared with, which include them.
pub fn History.compared_with(self, borrowed: Tally, weeks: Weeks) -> Tally {
  mix.compared_with(@recent(weeks), @whole(), borrowed)
}

pub fn History.evidence(self, borrowed: Tally, weeks: Weeks) -> Evidence {
  claim if result.recent.cases * mix.unit > result.expected { has_risen(self, weeks) }

  mix.evidence(@recent(weeks), @compared_with(borrowed, weeks), borrowed.calls)
}

fn Survey.pool(self, village: Size) -> Tally { @pools[@lending.pool_of[village]] }

// Returns the villages that can have any evidence, in the real calls or in a shuffle.
pub fn Survey.informative_villages(self) -> List<Size> {
  var villages = List<Size>()
  for village, history in @histories {
    if history.recent(recent_weeks).calls == 0 { continue }
    if @pool(village).cases > 0
        or @lending.loans[village].any(loan => @pool(loan.lender).cases > 0) {
      villages.push(village)
    }
  }

  villages
}

// Returns the villages whose cases a shuffle can change, a pool at a time.
pub fn Survey.shuffled_villages(self) -> List<Size> {
  @lending.by_pool.filter(village => 0 < @pool(village).cases < @pool(village).calls)
}

// Deals each pool's cases out again among its calls in `dealt`, which began as a copy of the
// histories. Every village keeps its number of calls in each week. `villages` is
// `shuffled_villages()`.
pub fn Survey.shuffle(self, villages: [Size], edit dealt: [History], edit rng: Rng) {
  var left = Tally {}
  for village in villages {
    if left.calls == 0 { left = @pool(village) }
    for week in 0..=recent_weeks { deal(edit dealt[village].in_week(week), edit left, edit rng) }
  }
}

// Replaces the calls in `hand` with as many that are drawn from `left`.
fn deal(edit hand: Tally, edit left: Tally, edit rng: Rng) {
  var cases = 0
  if hand.calls == left.calls {
    cases = left.cases
  } else {
    for drawn in 0..hand.calls {
      if rng.below(left.calls - drawn) < left.cases - cases { cases += 1 }
    }
  }

  hand.cases = cases
  left = Tally { cases: left.cases - cases, calls: left.calls - hand.calls }
}
