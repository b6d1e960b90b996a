// One problem's calls in every village, what each village is compared with, and how they're
// shuffled.
import random { Rng }
import ./mix { Evidence, Tally }
import ./places { Nearest }

// A cluster covers the last 1 to 4 weeks, and the 12 before those show what's usual.
pub const recent_weeks = 4
pub const earlier_weeks = 12

pub type Weeks = Int where 1 <= it <= recent_weeks

// A village's calls. `weeks[0]` is the latest week.
pub data History {
  weeks: [Tally; recent_weeks] = [Tally {}; recent_weeks],
  earlier: Tally = Tally {},
}

pub fn History.in_week(self, week: Size) -> edit Tally {
  if week < recent_weeks { @weeks[week] } else { @earlier }
}

pub fn History.recent(self, weeks: Weeks) -> Tally {
  claim result.cases == @weeks[..weeks].sum(week => week.cases)
  claim result.calls == @weeks[..weeks].sum(week => week.calls)

  var total = Tally {}
  for week in @weeks[..weeks] { total = total.plus(week) }
  total
}

spec fn History.all_cases(self) -> Int { @weeks.sum(week => week.cases) + @earlier.cases }
spec fn History.all_calls(self) -> Int { @weeks.sum(week => week.calls) + @earlier.calls }

pub fn History.whole(self) -> Tally {
  claim result.cases == @all_cases() and result.calls == @all_calls()

  @recent(recent_weeks).plus(@earlier)
}

// Whether the problem has become more common in a village. One that had no earlier calls has no
// usual mix, so there any case is a rise.
pub spec fn has_risen(history: History, weeks: Weeks) -> Bool {
  cases = history.weeks[..weeks].sum(week => week.cases)
  calls = history.weeks[..weeks].sum(week => week.calls)
  if history.earlier.calls == 0 { return cases > 0 }
  cases * history.all_calls() > history.all_cases() * calls
}

// Calls are shuffled only within a pool. A village with earlier calls hosts a pool of its own, and
// one without joins that of its nearest neighbor that has some. `pools` is indexed by the host.
pub type Survey { pub readonly histories: List<History>, host_of: List<Size>, pools: List<Tally> }

pub fn Survey.new(take histories: List<History>, nearest: [Nearest]) -> Survey {
  require nearest.size == histories.size
  claim result.histories == histories

  var host_of = List<Size>(), pools = List.filled(histories.size, Tally {})
  for village, history in histories {
    var host = village
    if history.earlier.calls == 0 and history.whole().calls > 0 {
      host = nearest[village].first_where(other => histories[other].earlier.calls > 0) else village
    }

    host_of.push(host)
    pools[host] = pools[host].plus(history.whole())
  }

  Survey { histories, host_of, pools }
}

// Returns the calls that a village's recent ones are compared with, which include them. `history`
// is its real one or a shuffled one. A host isn't compared with its guests, or their calls could
// make its own mix seem to have changed.
pub fn Survey.compared_with(self, village: Size, history: History) -> Tally {
  if history.earlier.calls > 0 { history.whole() } else { @pools[@host_of[village]] }
}

pub fn Survey.evidence(self, village: Size, history: History, weeks: Weeks) -> Evidence {
  claim if result.recent.cases * mix.unit > result.expected { has_risen(history, weeks) }

  mix.evidence(history.recent(weeks), @compared_with(village, history))
}

// Returns the villages that can have any evidence, a pool at a time, with each pool's host last.
pub fn Survey.informative_villages(self) -> List<Size> {
  var villages = List<Size>()
  for village, history in @histories {
    pool = @pools[@host_of[village]]
    if 0 < pool.cases < pool.calls and history.recent(recent_weeks).calls > 0 {
      villages.push(village)
    }
  }

  villages.sorted_by(village => (@host_of[village], village == @host_of[village]))
}

// Deals each pool's cases out again among its calls, and returns the histories that `villages` then
// have. Every village keeps its number of calls in each week. `villages` is
// `informative_villages()`.
pub fn Survey.shuffle(self, villages: [Size], edit rng: Rng) -> List<History> {
  var dealt = villages.map(village => @histories[village]), cases_left = 0, calls_left = 0
  for at, village in villages {
    host = @host_of[village]
    if at == 0 or host != @host_of[villages[at - 1]] {
      cases_left = @pools[host].cases
      calls_left = @pools[host].calls
    }

    for edit week in dealt[at].weeks {
      var cases = 0
      for _ in 0..week.calls {
        if rng.below(calls_left) < cases_left - cases { cases += 1 }
        calls_left -= 1
      }

      week.cases = cases
      cases_left -= cases
    }

    if village == host { dealt[at].earlier.cases = cases_left }
  }

  dealt
}
