// What a season does to a problem's share. It adds cases to every village in proportion to its
// usual calls, so other problems keep the same fraction of their share everywhere. Unlike a
// multiple of the problem's own share, that never comes to more than all calls, and it suits a pest
// that's hardly heard of out of season. The seasons of other problems are its *rivals*, whose cases
// are added in the same way.
import random { Rng }
import ./history { recent_weeks, History, Weeks }
import ./mix { Allowance, Tally }
import ./squares { Square }

// The fraction of their share that the usual calls keep. If they kept none, there would be no end
// to the cases that the season adds.
const least_kept = 0.0001
pub type Kept = F64 where least_kept <= it <= 1.0

// A season can begin in any week, so each recent one has its own figures. `rivals` is the share of
// calls that other seasons have added. `calls` is about how many the figures were worked out from,
// or none if they're exact.
pub data Season {
  kept: [Kept; recent_weeks] = [1.0; recent_weeks],
  rivals: [F64; recent_weeks] = [0.0; recent_weeks],
  calls: Size? = none,
}

// However many calls a square has, it pulls a week's figure by at most this many. So among busy
// squares the figure is about their median, and among quiet ones about that of all their calls.
const max_pull = 3.0

// A week needs this many calls to show its own season, counting just a few from each square.
const enough_calls = 30
const most_from_a_square = 5

// Returns the season of a typical square. In `together`, a case is a call about any problem that's
// allowed for, including this one.
pub fn Season.typical(watched: [Square], histories: [History], together: [History]) -> Season {
  require not watched.is_empty()

  // A few busy squares say little, since each has only so much pull.
  calls = watched.map(square => square.sum(at => histories[at].recent(recent_weeks).calls)).sorted()
  var season = Season { calls: calls[calls.size / 2] * calls.size }
  for week in 0..recent_weeks {
    counts = counts_for(week, watched, histories)
    rivals = share_of_rivals(counts, counts_for(week, watched, together))
    ordinary = counts.map(it => Count { ..it, others: it.others - rivals * F64(it.calls) })
    season.kept[week] = balance(ordinary, max(1.0 - rivals, least_kept))
    season.rivals[week] = rivals
  }

  season
}

// Returns the share of calls that other seasons have added, which are their problems' cases beyond
// the usual ones. The two lists are of the same squares and weeks.
fn share_of_rivals(counts: [Count], together: [Count]) -> F64 {
  kept = balance(together, 1.0)
  without_rivals = List.filled_by(counts.size, at => {
    (count, calls) = (counts[at], F64(counts[at].calls))
    added = count.others - together[at].others - kept * (count.usual - together[at].usual)
    Count { ..count, others: calls - added, usual: calls }
  })

  1.0 - balance(without_rivals, 1.0)
}

// A square's calls in one week, how many were about other problems, and how many would usually be.
data Count { calls: Size = 0, others: F64 = 0.0, usual: F64 = 0.0, weight: F64 = 1.0 }

// Returns the counts that a week's figure comes from. If it has too few calls, the nearest weeks
// make up the rest. A week's busiest square is left out, since a huge outbreak would be there.
fn counts_for(week: Size, watched: [Square], histories: [History]) -> List<Count> {
  var found = List<Count>(), lacking = enough_calls
  for near in List.filled_by(recent_weeks, at => at).sorted_by(at => (at - week).abs()) {
    var counts = watched.map(square => count_in(square, histories, near))
    if counts.find_max_by(count => count.calls) is some(busiest) { _ = counts.remove(busiest) }
    calls = counts.sum(count => min(count.calls, most_from_a_square))
    weight = if calls > lacking { F64(lacking) / F64(calls) } else { 1.0 }
    found.append(counts.map(count => Count { ..count, weight }))
    lacking -= calls
    if lacking <= 0 { break }
  }

  found
}

// A village with no earlier calls has no usual mix, and is left out.
fn count_in(square: Square, histories: [History], week: Size) -> Count {
  var count = Count {}
  for village in square {
    (heard, earlier) = (histories[village].weeks[week], histories[village].earlier)
    if earlier.calls == 0 { continue }
    count.calls += heard.calls
    count.others += F64(heard.others())
    count.usual += F64(heard.calls) * F64(earlier.others()) / F64(earlier.calls)
  }

  count
}

// Returns the fraction of their usual calls at which the squares that have more pull no harder than
// those that have fewer. If there's a range of those it's the lowest, and with no usual calls it's
// `most`.
fn balance(counts: [Count], most: F64) -> F64 {
  if counts.all(count => count.usual == 0.0) { return most }
  if pull(counts, least_kept) <= 0.0 { return least_kept }
  var low = least_kept, high = most
  for _ in 0..40 {
    middle = (low + high) / 2.0
    if pull(counts, middle) > 0.0 { low = middle } else { high = middle }
  }

  high
}

fn pull(counts: [Count], fraction: F64) -> F64 {
  counts.sum(it => it.weight * (it.others - fraction * it.usual).clamp(-max_pull, max_pull))
}

// Returns about how many of the calls in weeks `first..end` have these shares of their weeks.
fn calls_at(shares: [F64], history: History, first: Size, end: Size) -> F64 {
  var total = 0.0
  for week in first..end { total += F64(history.weeks[week].calls) * shares[week] }
  total
}

// Returns how many more calls a village's past would have had, if the seasons had been as strong
// then as in its last `weeks`. Its past includes the calls that it has `borrowed`.
pub fn Season.allowance(self, history: History, borrowed: Size, weeks: Weeks) -> Allowance {
  recent_calls = history.recent(weeks).calls
  if recent_calls == 0 { return Allowance {} }
  kept = calls_at(@kept, history, 0, weeks) / F64(recent_calls)
  rivals = calls_at(@rivals, history, 0, weeks) / F64(recent_calls)
  ordinary = calls_at(@kept, history, weeks, recent_weeks) + F64(history.earlier.calls + borrowed)
  added = nearest_count(ordinary / kept) - (history.whole().calls - recent_calls + borrowed)
  others = nearest_count(rivals * ordinary / kept)
    - nearest_count(calls_at(@rivals, history, weeks, recent_weeks))

  // A season that has begun to wane takes no cases away.
  Allowance { cases: max(added - others, 0), others }
}

// Returns as many calls as a pool had, at about the share that it would have had without the
// seasons.
pub fn Season.taken_from(self, pool: History) -> Tally {
  whole = pool.whole()
  ordinary = calls_at(@kept, pool, 0, recent_weeks) + F64(pool.earlier.calls)
  others = max(F64(whole.others()) - calls_at(@rivals, pool, 0, recent_weeks), 0.0)
  if others >= ordinary { return Tally { cases: 0, calls: whole.calls } }
  Tally { cases: nearest_count((1.0 - others / ordinary) * F64(whole.calls)), calls: whole.calls }
}

// Gives a village the seasons' shares of its calls. By chance, some of its other calls become
// cases, and some of its cases go to rivals.
pub fn Season.add_to(self, edit history: History, edit rng: Rng) {
  for week, edit heard in history.weeks {
    (cases, others, rivals) = (heard.cases, heard.others(), @rivals[week])
    lost = if rivals > 0.0 { count_by_chance(cases, rivals, edit rng) } else { 0 }
    gained = others - count_by_chance(others, @kept[week] + rivals, edit rng)
    heard.cases = cases - lost + gained
  }
}

fn count_by_chance(calls: Size, chance: F64, edit rng: Rng) -> Size {
  var count = 0
  for _ in 0..calls { count += Int(rng.chance(chance)) }
  count
}

fn nearest_count(calls: F64) -> Size {
  calls.round().to_int(0) else panic("it's a number of calls")
}
