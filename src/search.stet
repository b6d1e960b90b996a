// Finds the highest score of any circle, in the real calls or in a shuffle. A scan spends nearly
// all of its time here, so the search skips work in three ways, from the coarsest to the finest:
//
// 1. Once for each problem, `informative_villages` drops the villages that have no evidence however
//    the calls are shuffled.
// 2. Once for each shuffle, `ceiling` drops the circles that can't score more than the `floor`,
//    below which the caller has no use for a score. For a rare problem, that's nearly all of them.
// 3. For each circle that's left and each period, `spread` shows how far out from the center it
//    could still beat the best score so far. That needs no logarithms, which a score does.
//
// Each skips only what couldn't have been the highest, so none of them changes an answer. That
// isn't proved, but search.tests compares this search with one that skips nothing.
import ./history { recent_weeks, History }
import ./mix { Evidence, Tally }
import ./places { Nearest }
import ./survey { Survey }

// The circles without the villages that can't have any evidence, as positions in `villages`.
// `circles_of` lists the circles that each of those is in.
pub type Search { villages: List<Size>, circles: List<List<u32>>, circles_of: List<List<u32>> }

pub fn Search.new(survey: Survey, nearest: [Nearest]) -> Search {
  villages = informative_villages(survey)
  var positions = List<u32?>.filled(nearest.size, none), circles = List<List<u32>>()
  for at, village in villages { positions[village] = u32(at) }
  for around in nearest {
    circle = around.filter_map(village => positions[village])
    if not circle.is_empty() { circles.push(circle) }
  }

  var circles_of = List.filled(villages.size, List<u32>())
  for number, circle in circles {
    for at in circle { circles_of[at].push(u32(number)) }
  }

  Search { villages, circles, circles_of }
}

// Returns the villages that can have any evidence. That takes a recent call, and a case that could
// be dealt to the village or to one of its lenders. A season can add a case anywhere.
fn informative_villages(survey: Survey) -> List<Size> {
  var villages = List<Size>()
  for village, history in survey.histories {
    if history.recent(recent_weeks).calls == 0 { continue }
    if survey.season is not none
        or survey.pool_total(village).cases > 0
        or survey.borrowing.loans[village].any(loan => survey.pool_total(loan.lender).cases > 0) {
      villages.push(village)
    }
  }

  villages
}

// Returns the highest score of any circle over any period, or `floor` if that's higher.
// `histories` is the real ones or a shuffle of them.
pub fn Search.strongest(self, survey: Survey, histories: [History], floor: F64) -> F64 {
  // So it isn't NaN, which would upset the order of the scores.
  claim if floor >= 0.0 { result >= 0.0 }

  circles = @circles_above(survey, histories, floor)
  var is_searched = List.filled(@villages.size, false), borrowed = List<(Size, Tally)>()
  for circle in circles {
    for at in @circles[circle] { is_searched[at] = true }
  }

  for at, village in @villages {
    if is_searched[at] {
      borrowed.push((at, survey.borrowing.total(village, histories)))
    }
  }

  var evidence = List.filled(@villages.size, Evidence {})
  var gauges = List.filled(@villages.size, (0.0, 0.0))
  var best = floor
  for weeks in 1..=recent_weeks {
    for (at, lent) in borrowed {
      village = @villages[at]
      evidence[at] = histories[village].evidence(lent, weeks, survey.allowance(village, weeks))
      gauges[at] = (evidence[at].excess(), spread(evidence[at]))
    }

    for number in circles {
      circle = @circles[number]
      var total = Evidence {}
      for at in circle[..promising_size(circle, gauges, best)] {
        total = total.plus(evidence[at])
        if survey.score(total) is some(score) and score > best { best = score }
      }
    }
  }

  best
}

// Returns the numbers of the circles whose villages' ceilings add up to more than `floor`.
fn Search.circles_above(self, survey: Survey, histories: [History], floor: F64) -> List<Size> {
  var ceilings = List.filled(@circles.size, F32(0.0)), found = List<Size>()
  for at, village in @villages {
    added = F32(ceiling(survey, village, histories))
    if added == 0.0 { continue }
    for circle in @circles_of[at] { ceilings[circle] += added }
  }

  for circle, total in ceilings {
    if F64(total) > floor { found.push(circle) }
  }

  found
}

// `circles_above` adds up to 50 ceilings in an F32, whose rounding can lose about three millionths
// of their sum. Each is made larger by far more than that, so that the sum is still a ceiling.
const rounding_margin = 1.001

// Returns the most that a village can add to a circle's score, over any period. So no circle scores
// more than the sum of its villages' ceilings, and for a rare problem most of those are 0.
pub inline fn ceiling(survey: Survey, village: Size, histories: [History]) -> F64 {
  history = histories[village]
  if history.recent(recent_weeks).cases == 0 { return 0.0 }
  borrowed = survey.borrowing.total(village, histories)
  var highest = 0.0
  for weeks in 1..=recent_weeks {
    // If a period's oldest week has no calls, its evidence and its allowance are those of the
    // period that's a week shorter, which has been tried. A period with no cases has no score.
    if history.weeks[weeks - 1].calls == 0 or history.recent(weeks).cases == 0 { continue }
    evidence = history.evidence(borrowed, weeks, survey.allowance(village, weeks))
    highest = max(highest, evidence.unscaled_score())
  }

  rounding_margin * highest
}

// Returns the size of the largest of `circle`'s prefixes that might score more than `best`, or 0.
// `gauges` has each village's excess and spread.
fn promising_size(circle: [u32], gauges: [(F64, F64)], best: F64) -> Size {
  var excess = 0.0, spreads = 0.0, size = 0
  for last, at in circle {
    excess += gauges[at].0
    spreads += gauges[at].1
    if excess * excess.abs() > best * spreads { size = last + 1 }
  }

  size
}

// No circle scores more than its excess squared, divided by the sum of its villages' spreads.
// That's because a score is at most Pearson's statistic, which is that with the circle's own
// spread, and a circle's spread is at least the sum of its parts'.
fn spread(evidence: Evidence) -> F64 {
  cells = evidence.cells(evidence.expected)
  if cells.any(cell => cell == 0.0) { 0.0 } else { 1.0 / cells.sum(cell => 1.0 / cell) }
}
