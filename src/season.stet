// What a season does to a problem's share. It adds cases to every village in proportion to its
// usual calls, so other problems keep the same fraction of their share everywhere. Unlike a
// multiple of the problem's own share, that never comes to more than all calls, and it suits a pest
// that's hardly heard of out of season.
import random { Rng }
import ./mix { Tally }
import ./squares { Square }
import ./survey { recent_weeks, History, Weeks }

// The fraction of their usual share that other problems keep. If they kept none, there would be no
// end to the cases that the season adds.
const least_kept = 0.0001
pub type Kept = F64 where least_kept <= it <= 1.0

// A season can begin in any week, so each recent one has its own figure. `calls` is about how many
// those were worked out from, or none if they're exact.
pub data Season { kept: [Kept; recent_weeks] = [1.0; recent_weeks], calls: Size? = none }

// However many calls a square has, it pulls a week's figure by at most this many. So among busy
// squares the figure is about their median, and among quiet ones about that of all their calls.
const max_pull = 3.0

// A week needs this many calls to show its own season, counting just a few from each square.
const enough_calls = 30
const most_from_a_square = 5

// Returns the season of a typical square.
pub fn Season.typical(watched: [Square], histories: [History]) -> Season {
  require not watched.is_empty()

  // A few busy squares say little, since each has only so much pull.
  calls = watched.map(square => square.sum(at => histories[at].recent(recent_weeks).calls)).sorted()
  var season = Season { calls: calls[calls.size / 2] * calls.size }
  for week, edit kept in season.kept {
    kept = balance(counts_for(week, watched, histories), least_kept, 1.0)
  }

  season
}

// A square's calls in one week, how many were about other problems, and how many would usually be.
data Count { calls: Size = 0, others: F64 = 0.0, usual: F64 = 0.0, weight: F64 = 1.0 }

// Returns the counts that a week's figure comes from. If it has too few calls, the nearest weeks
// make up the rest. A week's busiest square is left out, since a huge outbreak would be there.
fn counts_for(week: Size, watched: [Square], histories: [History]) -> List<Count> {
  var found = List<Count>(), lacking = enough_calls
  for near in List.filled_by(recent_weeks, at => at).sorted_by(at => (at - week).abs()) {
    var counts = watched.map(square => count_in(square, histories, near))
    if counts.find_max_by(count => count.calls) is some(busiest) { _ = counts.remove(busiest) }
    calls = counts.sum(count => min(count.calls, most_from_a_square))
    weight = if calls > lacking { F64(lacking) / F64(calls) } else { 1.0 }
    found.append(counts.map(count => Count { ..count, weight }))
    lacking -= calls
    if lacking <= 0 { break }
  }

  found
}

// A village with no earlier calls has no usual mix, and is left out.
fn count_in(square: Square, histories: [History], week: Size) -> Count {
  var count = Count {}
  for village in square {
    (heard, earlier) = (histories[village].weeks[week], histories[village].earlier)
    if earlier.calls == 0 { continue }
    count.calls += heard.calls
    count.others += F64(heard.others())
    count.usual += F64(heard.calls) * F64(earlier.others()) / F64(earlier.calls)
  }

  count
}

// Returns the fraction of their usual calls at which the squares that have more pull no harder than
// those that have fewer. If there's a range of those it's the lowest, and with no usual calls it's
// `most`.
fn balance(counts: [Count], least: F64, most: F64) -> F64 {
  if counts.all(count => count.usual == 0.0) { return most }
  if pull(counts, least) <= 0.0 { return least }
  var low = least, high = most
  for _ in 0..40 {
    middle = (low + high) / 2.0
    if pull(counts, middle) > 0.0 { low = middle } else { high = middle }
  }

  high
}

fn pull(counts: [Count], fraction: F64) -> F64 {
  counts.sum(it => it.weight * (it.others - fraction * it.usual).clamp(-max_pull, max_pull))
}

// Returns about how many of the calls in weeks `first..end` would have come without the season.
fn Season.ordinary_calls(self, history: History, first: Size, end: Size) -> F64 {
  var total = 0.0
  for week in first..end { total += F64(history.weeks[week].calls) * @kept[week] }
  total
}

// Returns how many more cases a village's past would have had, if the season had been as strong
// then as in its last `weeks`. Its past includes the calls that it has `borrowed`.
pub fn Season.allowance(self, history: History, borrowed: Size, weeks: Weeks) -> Size {
  recent_calls = history.recent(weeks).calls
  if recent_calls == 0 { return 0 }
  kept = @ordinary_calls(history, 0, weeks) / F64(recent_calls)
  ordinary = @ordinary_calls(history, weeks, recent_weeks) + F64(history.earlier.calls + borrowed)

  // A season that has begun to wane takes no cases away.
  max(nearest_count(ordinary / kept) - (history.whole().calls - recent_calls + borrowed), 0)
}

// Returns as many calls as a pool had, at about the share that it would have had without the
// season.
pub fn Season.taken_from(self, pool: History) -> Tally {
  whole = pool.whole()
  ordinary = @ordinary_calls(pool, 0, recent_weeks) + F64(pool.earlier.calls)
  if F64(whole.others()) >= ordinary { return Tally { cases: 0, calls: whole.calls } }
  share = 1.0 - F64(whole.others()) / ordinary
  Tally { cases: nearest_count(share * F64(whole.calls)), calls: whole.calls }
}

// Gives a village the season's share of cases, by making some of its other calls cases by chance.
pub fn Season.add_to(self, edit history: History, edit rng: Rng) {
  for week, kept in @kept {
    others = history.weeks[week].others()
    for _ in 0..others {
      if not rng.chance(kept) { history.add_case(week) }
    }
  }
}

fn nearest_count(calls: F64) -> Size {
  calls.round().to_int(0) else panic("it's a number of calls")
}
