// What a season does to a problem's share. It adds cases to every village in proportion to its
// usual calls, so other problems keep the same fraction of their share everywhere. Unlike a
// multiple of the problem's own share, that never comes to more than all calls, and it suits a pest
// that's hardly heard of out of season.
import random { Rng }
import ./mix { Tally }
import ./squares { Square }
import ./survey { recent_weeks, History, Weeks }

// The fraction of their usual share that other problems keep. If they kept none, there would be no
// end to the cases that the season adds.
const least_kept = 0.0001
pub type Kept = F64 where least_kept <= it <= 1.0

// A season can begin in any week, so each recent one has its own figure.
pub data Season { kept: [Kept; recent_weeks] = [1.0; recent_weeks] }

// Returns the season of a typical square. That's the median for each week, so an outbreak in one
// square can't set it, however many calls it brings.
pub fn Season.typical(watched: [Square], histories: [History]) -> Season {
  require not watched.is_empty()

  seasons = watched.map(square => season_in(square, histories))
  var typical = Season {}
  for week, edit kept in typical.kept {
    kept = seasons.map(season => season.kept[week]).sorted_by(it => -it)[seasons.size / 2]
  }

  typical
}

// A week in which a square was silent is taken to be like the nearest one in which it wasn't.
fn season_in(square: Square, histories: [History]) -> Season {
  var known = List<(Int, Kept)>(), season = Season {}
  for week in 0..recent_weeks {
    if kept_in(square, histories, week) is some(kept) { known.push((week, kept)) }
  }

  for week, edit kept in season.kept {
    if known.min_by(it => (it.0 - week).abs()) is some(nearest) { kept = nearest.1 }
  }

  season
}

// Compares a square's calls about other problems in one week with what each village's earlier mix
// would give. Returns none if that's no calls.
fn kept_in(square: Square, histories: [History], week: Size) -> Kept? {
  var others = 0, usual = 0.0
  for village in square {
    (heard, earlier) = (histories[village].weeks[week], histories[village].earlier)
    if earlier.calls == 0 { continue }
    others += heard.others()
    usual += F64(heard.calls) * F64(earlier.others()) / F64(earlier.calls)
  }

  if usual == 0.0 { return none }
  (F64(others) / usual).clamp(least_kept, 1.0)
}

// Returns about how many of the calls in weeks `first..end` would have come without the season.
fn Season.ordinary_calls(self, history: History, first: Size, end: Size) -> F64 {
  var total = 0.0
  for week in first..end { total += F64(history.weeks[week].calls) * @kept[week] }
  total
}

// Returns how many more cases a village's past would have had, if the season had been as strong
// then as in its last `weeks`. Its past includes the calls that it has `borrowed`.
pub fn Season.allowance(self, history: History, borrowed: Size, weeks: Weeks) -> Size {
  recent_calls = history.recent(weeks).calls
  if recent_calls == 0 { return 0 }
  kept = @ordinary_calls(history, 0, weeks) / F64(recent_calls)
  ordinary = @ordinary_calls(history, weeks, recent_weeks) + F64(history.earlier.calls + borrowed)

  // A season that has begun to wane takes no cases away.
  max(nearest_count(ordinary / kept) - (history.whole().calls - recent_calls + borrowed), 0)
}

// Returns as many calls as a pool had, at about the share that it would have had without the
// season.
pub fn Season.taken_from(self, pool: History) -> Tally {
  whole = pool.whole()
  ordinary = @ordinary_calls(pool, 0, recent_weeks) + F64(pool.earlier.calls)
  if F64(whole.others()) >= ordinary { return Tally { cases: 0, calls: whole.calls } }
  share = 1.0 - F64(whole.others()) / ordinary
  Tally { cases: nearest_count(share * F64(whole.calls)), calls: whole.calls }
}

// Gives a village the season's share of cases, by making some of its other calls cases by chance.
pub fn Season.add_to(self, edit history: History, edit rng: Rng) {
  for week, kept in @kept {
    others = history.weeks[week].others()
    for _ in 0..others {
      if not rng.chance(kept) { history.add_case(week) }
    }
  }
}

fn nearest_count(calls: F64) -> Size {
  calls.round().to_int(0) else panic("it's a number of calls")
}
