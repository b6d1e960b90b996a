// How often chance alone gives a score. Each shuffle is searched as the real calls are, and only
// its highest score is kept, which allows for how many circles and periods were tried.
import random
import ./deck { Deck }
import ./history { recent_weeks, History }
import ./mix { Evidence, Tally }
import ./places { Nearest }
import ./survey { Survey }

pub const count = 999

// A score is unusual if at most this many shuffles match it, which is a p-value of 0.01. The usual
// 0.05 would give a false alarm in most scans of a few dozen problems.
pub const max_matches = 9

// Even a circle that's tested alone needs this score for a p-value of 0.01. The shuffles may ask
// for less, when they scatter a rare problem's cases so thinly that no circle has enough for a
// score.
const min_score = 2.7

// The highest scores of all the shuffles, from lowest to highest. Only those above the threshold
// can match a cluster's, so the others may have been raised as far as that.
pub type Chance { scores: List<F64> }
  claim @scores.size == count
  claim every later in 0..count {
    every earlier in 0..=later { @scores[earlier] <= @scores[later] }
  }

// Returns how many shuffles scored at least as much.
pub fn Chance.matches(self, score: F64) -> Size {
  claim if score > 0.0 { result == @scores.count(other => other >= score) }
  claim if score > @threshold() { result <= 9 and score > 2.7 }

  @scores.size - @scores.partition_point(other => other < score)
}

// Returns the highest score that isn't unusual.
pub fn Chance.threshold(self) -> F64 { max(@scores[count - 1 - max_matches], min_score) }

pub fn p_value(matches: Size) -> F64 {
  claim if matches <= 9 { 0.001 <= result <= 0.01 }

  F64(matches + 1) / F64(count + 1)
}

// Returns none as soon as it's clear that no circle is unusual, which for most problems takes only
// a few dozen shuffles.
pub fn run(survey: Survey, nearest: [Nearest], seed: Int) -> Chance? {
  search = Search(survey, nearest)
  strongest = search.strongest(survey, survey.histories, min_score)
  if strongest <= min_score { return none }

  var dealt = copy survey.histories, rng = random.new(seed), scores = List<F64>(), matches = 0
  var deck = Deck(survey), floor = min_score
  for _ in 0..count {
    invariant floor >= 0.0 and every score in scores { score >= 0.0 }

    deck.shuffle(edit dealt, edit rng)
    score = search.strongest(survey, dealt, floor)
    if score >= strongest { matches += 1 }
    if matches > max_matches { return none }
    scores.push(score)

    // The threshold will be at least this, so a lower score needn't be found.
    if score > floor and scores.size > max_matches {
      floor = scores.sorted_by(it => -it)[max_matches]
    }
  }

  Chance { scores: scores.sorted_by(score => score) }
}

// The circles without the villages that can't have any evidence, as positions in `villages`.
// `circles_of` lists the circles that each of those is in.
type Search { villages: List<Size>, circles: List<List<u32>>, circles_of: List<List<u32>> }

fn Search.new(survey: Survey, nearest: [Nearest]) -> Search {
  villages = survey.informative_villages()
  var positions = List<u32?>.filled(nearest.size, none), circles = List<List<u32>>()
  for at, village in villages { positions[village] = u32(at) }
  for around in nearest {
    circle = around.filter_map(village => positions[village])
    if not circle.is_empty() { circles.push(circle) }
  }

  var circles_of = List.filled(villages.size, List<u32>())
  for number, circle in circles {
    for at in circle { circles_of[at].push(u32(number)) }
  }

  Search { villages, circles, circles_of }
}

// Returns the numbers of the circles whose ceilings are above `floor`. For a rare problem, few are.
fn Search.circles_above(self, survey: Survey, histories: [History], floor: F64) -> List<Size> {
  var ceilings = List.filled(@circles.size, F32(0.0)), found = List<Size>()
  for at, village in @villages {
    added = F32(survey.ceiling(village, histories))
    if added == 0.0 { continue }
    for circle in @circles_of[at] { ceilings[circle] += added }
  }

  for circle, ceiling in ceilings {
    if F64(ceiling) > floor { found.push(circle) }
  }

  found
}

// Returns the highest score of any circle over any period, or `floor` if that's higher.
// `histories` is the real ones or a shuffle of them. A scan spends nearly all of its time here, so
// it skips each circle whose ceiling or `spread` shows that it can't be the best.
fn Search.strongest(self, survey: Survey, histories: [History], floor: F64) -> F64 {
  // So it isn't NaN, which would upset the order of the scores.
  claim if floor >= 0.0 { result >= 0.0 }

  circles = @circles_above(survey, histories, floor)
  var is_searched = List.filled(@villages.size, false), borrowed = List<(Size, Tally)>()
  for circle in circles {
    for at in @circles[circle] { is_searched[at] = true }
  }

  for at, village in @villages {
    if is_searched[at] {
      borrowed.push((at, survey.borrowing.total(village, histories)))
    }
  }

  var evidence = List.filled(@villages.size, Evidence {})
  var gauges = List.filled(@villages.size, (0.0, 0.0))
  var best = floor
  for weeks in 1..=recent_weeks {
    for (at, loan) in borrowed {
      village = @villages[at]
      evidence[at] = histories[village].evidence(loan, weeks, survey.allowance(village, weeks))
      gauges[at] = (evidence[at].excess(), evidence[at].spread())
    }

    for number in circles {
      circle = @circles[number]
      var total = Evidence {}
      for at in circle[..promising_size(circle, gauges, best)] {
        total = total.plus(evidence[at])
        if survey.score(total) is some(score) and score > best { best = score }
      }
    }
  }

  best
}

// Returns the size of the largest of `circle`'s prefixes that might score more than `best`, or 0.
// `gauges` has each village's excess and spread.
fn promising_size(circle: [u32], gauges: [(F64, F64)], best: F64) -> Size {
  var excess = 0.0, spread = 0.0, size = 0
  for last, at in circle {
    excess += gauges[at].0
    spread += gauges[at].1
    if excess * excess.abs() > best * spread { size = last + 1 }
  }

  size
}
