// What a season does to a problem's share. It adds cases to every village in proportion to its
// *ordinary* calls, which are those that it would have made with no season. Unlike a multiple of
// the problem's own share, that never comes to more than all calls, and it suits a pest that's
// hardly heard of out of season. The seasons of other problems are its *rivals*, and add calls
// about those problems in the same way.
//
// So a week's calls are of three kinds, in the same shares everywhere: ordinary ones, which have
// the village's usual mix, the cases that this season added, and the calls that its rivals added.
// If caterpillars go from 30 calls in 100 to 60 and have no rival, the 40 about other problems are
// all ordinary. Those are usually 70, so the ordinary share is 4/7.
import random { Rng }
import ./history { recent_weeks, History, Weeks }
import ./mix { Allowance, Tally }
import ./squares { Square }

// If no calls were ordinary, there would be no end to the cases that the season adds.
const least_share = 0.0001
pub type OrdinaryShare = F64 where least_share <= it <= 1.0

// The shares of each recent week's calls that are `ordinary`, and that `rivals` added. This season
// added the rest. `calls` is about how many the shares were worked out from, or none if they're
// exact.
pub data Season {
  ordinary: [OrdinaryShare; recent_weeks] = [1.0; recent_weeks],
  rivals: [F64; recent_weeks] = [0.0; recent_weeks],
  calls: Size? = none,
}

// Returns the season of a typical square. `together` has the same calls as `histories`, but there a
// case is a call about any problem that's allowed for, including this one.
pub fn Season.typical(watched: [Square], histories: [History], together: [History]) -> Season {
  require not watched.is_empty()

  // A few busy squares say little, since each has only so much pull.
  calls = watched.map(square => square.sum(at => histories[at].recent(recent_weeks).calls)).sorted()
  var season = Season { calls: calls[calls.size / 2] * calls.size }
  for week in 0..recent_weeks {
    readings = readings_for(week, watched, histories, together)
    season.rivals[week] = rival_share(readings)
    season.ordinary[week] = ordinary_share(readings, season.rivals[week])
  }

  season
}

// One square's calls in one week. `others` is those that weren't about this problem, and
// `unseasonal` those that weren't about any problem that's allowed for. The shares solve these two
// equations, as nearly as they can for all of the readings:
//
//   unseasonal.heard = ordinary × unseasonal.usual                  (1)
//   others.heard     = ordinary × others.usual + rivals × calls     (2)
//
// That's because no season adds an unseasonal call, and only rivals add to the others.
data Reading {
  calls: Size = 0,
  others: Topic = Topic {},
  unseasonal: Topic = Topic {},
  weight: F64 = 1.0,
}

// How many calls were about some problems, and how many would be at the villages' usual mixes.
data Topic { heard: F64 = 0.0, usual: F64 = 0.0 }

// Equation (1) gives an ordinary share. Taking (1) from (2) leaves the calls about the rivals'
// problems, and those beyond the ordinary ones are what the rivals added.
fn rival_share(readings: [Reading]) -> F64 {
  ordinary = balance(readings.map(it => it.vote(it.unseasonal.heard, it.unseasonal.usual)), 1.0)

  // The vote is on the share that they didn't add. So with no rival this is exactly 0, and a tie
  // goes to the stronger rivals, as it does to the stronger season.
  votes = readings.map(it => {
    (heard, usual) = (it.others.heard - it.unseasonal.heard, it.others.usual - it.unseasonal.usual)
    added = heard - ordinary * usual
    it.vote(F64(it.calls) - added, F64(it.calls))
  })

  1.0 - balance(votes, 1.0)
}

// This solves equation (2), which has more calls to go by than (1).
fn ordinary_share(readings: [Reading], rivals: F64) -> F64 {
  votes = readings.map(it => it.vote(it.others.heard - rivals * F64(it.calls), it.others.usual))
  balance(votes, max(1.0 - rivals, least_share))
}

// A week needs this many calls to show its own season, counting just a few from each square.
const enough_calls = 30
const most_from_a_square = 5

// Returns the readings that a week's shares come from. If it has too few calls, the nearest weeks
// make up the rest. A week's busiest square is left out, since a huge outbreak would be there.
fn readings_for(
  week: Size,
  watched: [Square],
  histories: [History],
  together: [History],
) -> List<Reading> {
  var found = List<Reading>(), lacking = enough_calls

  // The sort is stable, so of two weeks that are as near, the later comes first.
  for near in List.filled_by(recent_weeks, at => at).sorted_by(at => (at - week).abs()) {
    var readings = watched.map(square => reading_of(square, near, histories, together))
    if readings.find_max_by(it => it.calls) is some(busiest) { _ = readings.remove(busiest) }
    calls = readings.sum(it => min(it.calls, most_from_a_square))
    weight = if calls > lacking { F64(lacking) / F64(calls) } else { 1.0 }
    found.append(readings.map(it => Reading { ..it, weight }))
    lacking -= calls
    if lacking <= 0 { break }
  }

  found
}

// A village with no earlier calls has no usual mix, and is left out.
fn reading_of(square: Square, week: Size, histories: [History], together: [History]) -> Reading {
  var reading = Reading {}
  for village in square {
    if histories[village].earlier.calls == 0 { continue }
    reading.calls += histories[village].weeks[week].calls
    reading.others.add_others(histories[village], week)
    reading.unseasonal.add_others(together[village], week)
  }

  reading
}

// Adds those of a village's calls in one week that aren't cases.
fn Topic.add_others(edit self, history: History, week: Size) {
  (heard, earlier) = (history.weeks[week], history.earlier)
  @heard += F64(heard.others())
  @usual += F64(heard.calls) * F64(earlier.others()) / F64(earlier.calls)
}

// A reading's say in a share, which by that reading alone would be `part / whole`. Both are in
// calls.
data Vote { part: F64, whole: F64, weight: F64 }

fn Reading.vote(self, part: F64, whole: F64) -> Vote { Vote { part, whole, weight: @weight } }

// However many calls a square has, it pulls a share by at most this many. So among busy squares the
// share is about their median, and among quiet ones about that of all their calls.
const max_pull = 3.0

// Returns the share, up to `most`, at which the votes for a higher one pull no harder than those
// for a lower. If there's a range of those it's the lowest, and if no vote has any calls it's
// `most`.
fn balance(votes: [Vote], most: F64) -> F64 {
  if votes.all(vote => vote.whole == 0.0) { return most }
  if pull(votes, least_share) <= 0.0 { return least_share }
  var low = least_share, high = most
  for _ in 0..40 {
    middle = (low + high) / 2.0
    if pull(votes, middle) > 0.0 { low = middle } else { high = middle }
  }

  high
}

// Returns how hard the votes pull upward from `share`.
fn pull(votes: [Vote], share: F64) -> F64 {
  votes.sum(it => it.weight * (it.part - share * it.whole).clamp(-max_pull, max_pull))
}

// Returns about how many of the calls in weeks `first..end` have these shares of their weeks.
fn calls_at(shares: [F64], history: History, first: Size, end: Size) -> F64 {
  var total = 0.0
  for week in first..end { total += F64(history.weeks[week].calls) * shares[week] }
  total
}

// Returns how many more calls a village's past would have had, if the seasons had been as strong
// then as in its last `weeks`. Its past includes the calls that it has `borrowed`.
pub fn Season.allowance(self, history: History, borrowed: Size, weeks: Weeks) -> Allowance {
  recent_calls = history.recent(weeks).calls
  if recent_calls == 0 { return Allowance {} }
  ordinary_now = calls_at(@ordinary, history, 0, weeks) / F64(recent_calls)
  rivals_now = calls_at(@rivals, history, 0, weeks) / F64(recent_calls)

  // The earlier weeks' calls are all taken as ordinary, and so are borrowed ones.
  past_calls = history.whole().calls - recent_calls + borrowed
  past_ordinary =
    calls_at(@ordinary, history, weeks, recent_weeks) + F64(history.earlier.calls + borrowed)
  past_rivals = calls_at(@rivals, history, weeks, recent_weeks)

  // Those ordinary calls would now be among `past_ordinary / ordinary_now` calls in all.
  added = nearest_count(past_ordinary / ordinary_now) - past_calls
  rival_calls =
    nearest_count(rivals_now * past_ordinary / ordinary_now) - nearest_count(past_rivals)

  // A season that has begun to wane takes no cases away.
  Allowance { cases: max(added - rival_calls, 0), rival_calls }
}

// Returns as many calls as a pool had, at about the share of cases that its ordinary calls have.
pub fn Season.taken_from(self, pool: History) -> Tally {
  whole = pool.whole()
  ordinary_calls = calls_at(@ordinary, pool, 0, recent_weeks) + F64(pool.earlier.calls)
  ordinary_others = max(F64(whole.others()) - calls_at(@rivals, pool, 0, recent_weeks), 0.0)
  if ordinary_others >= ordinary_calls { return Tally { cases: 0, calls: whole.calls } }
  cases = nearest_count((1.0 - ordinary_others / ordinary_calls) * F64(whole.calls))
  Tally { cases, calls: whole.calls }
}

// Gives the seasons their shares of a village's calls, which are all ordinary until then. By
// chance, each call stays as it is, goes to a rival or becomes this season's. So a case is lost if
// it goes to a rival, and any other call is gained unless it stays or goes to one.
pub fn Season.add_to(self, edit history: History, edit rng: Rng) {
  for week, edit heard in history.weeks {
    (cases, others, rivals) = (heard.cases, heard.others(), @rivals[week])
    lost = if rivals > 0.0 { count_by_chance(cases, rivals, edit rng) } else { 0 }
    gained = others - count_by_chance(others, @ordinary[week] + rivals, edit rng)
    heard.cases = cases - lost + gained
  }
}

fn count_by_chance(calls: Size, chance: F64, edit rng: Rng) -> Size {
  var count = 0
  for _ in 0..calls { count += Int(rng.chance(chance)) }
  count
}

fn nearest_count(calls: F64) -> Size {
  calls.round().to_int(0) else panic("it's a number of calls")
}
