// One problem's calls in every village, what each village is compared with, and how they're
// shuffled.
import random { Rng }
import ./mix { Evidence, Tally }
import ./places { Nearest }

// A cluster covers the last 1 to 4 weeks, and the 12 before those show what's usual.
pub const recent_weeks = 4
pub const earlier_weeks = 12

pub type Weeks = Int where 1 <= it <= recent_weeks

// A village's calls. `weeks[0]` is the latest week.
pub data History {
  weeks: [Tally; recent_weeks] = [Tally {}; recent_weeks],
  earlier: Tally = Tally {},
}

pub fn History.recent(self, weeks: Weeks) -> Tally {
  claim result.cases == @weeks[..weeks].sum(week => week.cases)
  claim result.calls == @weeks[..weeks].sum(week => week.calls)

  var total = Tally {}
  for week in @weeks[..weeks] { total = total.plus(week) }
  total
}

spec fn History.all_cases(self) -> Int { @weeks.sum(week => week.cases) + @earlier.cases }
spec fn History.all_calls(self) -> Int { @weeks.sum(week => week.calls) + @earlier.calls }

pub fn History.whole(self) -> Tally {
  claim result.cases == @all_cases() and result.calls == @all_calls()

  @recent(recent_weeks).plus(@earlier)
}

// Whether the problem has become more common in a village. One that had no earlier calls has no
// usual mix, so there any case is a rise.
pub spec fn has_risen(history: History, weeks: Weeks) -> Bool {
  cases = history.weeks[..weeks].sum(week => week.cases)
  calls = history.weeks[..weeks].sum(week => week.calls)
  if history.earlier.calls == 0 { return cases > 0 }
  cases * history.all_calls() > history.all_cases() * calls
}

// Calls are compared and shuffled only within a pool. A village with earlier calls is a pool by
// itself. One without joins a pool that starts from a copy of the earlier calls of its nearest
// neighbor that has some, so that it can be judged without changing how that neighbor is.
pub type Survey { pub readonly histories: List<History>, pool_of: List<Size>, pools: List<Tally> }
  claim @pool_of.size == @histories.size and @pools.size == 2 * @histories.size
  claim every village, history in @histories {
    if history.earlier.calls > 0 {
      @pool_of[village] == village
        and @pools[village].cases == history.all_cases()
        and @pools[village].calls == history.all_calls()
    }
  }

pub fn Survey.new(take histories: List<History>, nearest: [Nearest]) -> Survey {
  require nearest.size == histories.size
  claim result.histories == histories

  var pool_of: List<Size> = List.filled_by(histories.size, village => village)
  var borrowed = histories.map(history => history.earlier)
  for village, history in histories {
    if history.earlier.calls > 0 or history.whole().calls == 0 { continue }
    host = nearest[village].first_where(other => histories[other].earlier.calls > 0) else continue
    pool_of[village] = histories.size + host
    borrowed[host] = borrowed[host].plus(history.whole())
  }

  pools = histories.map(history => history.whole()) + borrowed
  Survey { histories, pool_of, pools }
}

// Returns the calls that a village's recent ones are compared with, which include them.
pub fn Survey.pool(self, village: Size) -> Tally { @pools[@pool_of[village]] }

pub fn Survey.evidence(self, village: Size, weeks: Weeks) -> Evidence {
  require village < @histories.size
  claim if result.recent.cases * mix.unit > result.expected {
    has_risen(@histories[village], weeks)
  }

  mix.evidence(@histories[village].recent(weeks), @pool(village))
}

// Returns the villages that have any evidence, with those of one pool next to each other.
pub fn Survey.informative_villages(self) -> List<Size> {
  var villages = List<Size>()
  for village, history in @histories {
    pool = @pool(village)
    if 0 < pool.cases < pool.calls and history.recent(recent_weeks).calls > 0 {
      villages.push(village)
    }
  }

  villages.sorted_by(village => @pool_of[village])
}

// A village's cases in its last 1, 2, 3 and 4 weeks.
pub type Cases = [Size; recent_weeks]

// Deals each pool's cases out again among its calls, and returns what each of `villages` then has.
// Every village keeps its number of calls in each week. `villages` is `informative_villages()`.
pub fn Survey.shuffle(self, villages: [Size], edit rng: Rng) -> List<Cases> {
  var dealt = List<Cases>(), cases_left = 0, calls_left = 0
  dealt.reserve(villages.size)
  for at, village in villages {
    if at == 0 or @pool_of[village] != @pool_of[villages[at - 1]] {
      cases_left = @pool(village).cases
      calls_left = @pool(village).calls
    }

    var cases: Cases = [0; recent_weeks], so_far = 0
    for week, tally in @histories[village].weeks {
      for _ in 0..tally.calls {
        if rng.below(calls_left) < cases_left {
          so_far += 1
          cases_left -= 1
        }

        calls_left -= 1
      }

      cases[week] = so_far
    }

    dealt.push(cases)
  }

  dealt
}
