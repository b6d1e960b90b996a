// One problem's calls in every village, and what's expected of each, in a season or out of one.
import ./borrowing { Borrowing }
import ./history { is_share_up, recent_weeks, History, Weeks }
import ./lending { Lending }
import ./mix { Allowance, Evidence, Tally }
import ./season { Season }

// `pool_totals` has the sum of each pool's calls as they'd be without the season, and is indexed by
// the pool's founder. `allowances` has each village's for the last 1 to 4 weeks.
pub type Survey {
  pub readonly histories: List<History>,
  pub readonly borrowing: Borrowing,
  pub readonly season: Season?,
  pool_totals: List<Tally>,
  allowances: List<[Allowance; recent_weeks]>,
}
  claim if @season is none { @allowances.all(each => each.all(it => it == Allowance {})) }

pub fn Survey.new(take histories: List<History>, lending: Frozen<Lending>) -> Survey {
  claim result.histories == histories and result.season is none

  var pool_totals = List.filled(histories.size, Tally {})
  for village, history in histories {
    edit total = pool_totals[lending.pool_of[village]]
    total = total.plus(history.whole())
  }

  allowances = List.filled(histories.size, [Allowance {}; recent_weeks])
  borrowing = Borrowing(histories, lending)
  Survey { histories, borrowing, season: none, pool_totals, allowances }
}

// Makes the expected cases, the evidence and the shuffles allow for a season.
pub fn Survey.allow_for(edit self, season: Season) {
  claim @histories == old @histories and @season is not none
  claim identical(@borrowing, old @borrowing)

  @season = season
  var pooled = List.filled(@histories.size, History {})
  for village, history in @histories {
    pooled[@borrowing.lending.pool_of[village]].add_all(history)
    borrowed = @borrowing.calls(village)
    for weeks in 1..=recent_weeks {
      @allowances[village][weeks - 1] = season.allowance(history, borrowed, weeks)
    }
  }

  @pool_totals = pooled.map(pool => season.taken_from(pool))
}

// Returns what the seasons add to a village's past, which is the same in every shuffle.
pub fn Survey.allowance(self, village: Size, weeks: Weeks) -> Allowance {
  @allowances[village][weeks - 1]
}

pub spec fn Survey.cases_in(self, village: Size, weeks: Weeks) -> Int {
  if village < @histories.size { @histories[village].recent_cases(weeks) } else { 0 }
}

pub spec fn Survey.expected_in(self, village: Size, weeks: Weeks) -> Int {
  opaque
  if village >= @histories.size or village >= @borrowing.loans.size or village >= @allowances.size {
    return 0
  }

  calls = @borrowing.loans[village].sum(loan => loan.calls)
  @histories[village].expected(
    @borrowing.cases(village, @histories),
    calls,
    weeks,
    @allowances[village][weeks - 1],
  )
}

// The same if no season were allowed for.
spec fn Survey.expected_out_of_season(self, village: Size, weeks: Weeks) -> Int {
  if village >= @histories.size or village >= @borrowing.loans.size { return 0 }
  calls = @borrowing.loans[village].sum(loan => loan.calls)
  @histories[village].expected(@borrowing.cases(village, @histories), calls, weeks, Allowance {})
}

// Returns the cases that are expected in a village's last `weeks`, in millionths.
pub fn Survey.expected(self, village: Size, weeks: Weeks) -> Size {
  claim result == @expected_in(village, weeks)

  // Allowing for a season never lowers them, and nothing else changes them.
  claim result >= @expected_out_of_season(village, weeks)
  claim if @season is none { result == @expected_out_of_season(village, weeks) }

  history = @histories[village]
  borrowed = @borrowing.total(village, @histories)
  compared = history.compared_with(borrowed, weeks, @allowance(village, weeks))
  spec usual = mix.compared_with(history.recent(weeks), history.whole(), borrowed)
  proof mix.higher_share_gives_more(history.recent_calls(weeks) * mix.unit, usual, compared)
  mix.expected_cases(history.recent(weeks).calls, compared)
}

// Returns a village's evidence in the real calls.
pub fn Survey.evidence(self, village: Size, weeks: Weeks) -> Evidence {
  claim village < @histories.size
  claim if result.recent.cases * mix.unit > result.expected {
    is_share_up(@histories[village], weeks)
  }

  claim result.recent.cases <= @cases_in(village, weeks)
  claim result.recent.cases * mix.unit - result.expected
    == @cases_in(village, weeks) * mix.unit - @expected_in(village, weeks)
  claim if result.recent.calls == 0 { result.expected == 0 }

  @histories[village].evidence(
    @borrowing.total(village, @histories),
    weeks,
    @allowance(village, weeks),
  )
}

// Returns the score of the sum of some villages' evidence.
pub fn Survey.score(self, total: Evidence) -> F64? { total.score(@season?.calls) }

// Returns the calls of a village's pool, and the cases that a shuffle deals out among them.
pub fn Survey.pool_total(self, village: Size) -> Tally {
  @pool_totals[@borrowing.lending.pool_of[village]]
}
