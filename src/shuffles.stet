// How often chance alone gives a score. Each shuffle is searched as the real calls are, and only
// its highest score is kept, which allows for how many circles and periods were tried.
import random
import ./mix { Evidence }
import ./places { Nearest }
import ./survey { recent_weeks, History, Survey }

pub const count = 999

// A score is unusual if at most this many shuffles match it, which is a p-value of 0.01. The usual
// 0.05 would give a false alarm in most scans of a few dozen problems.
pub const max_matches = 9

// Even a circle that's tested alone needs this score for a p-value of 0.01. The shuffles may ask
// for less, when they scatter a rare problem's cases so thinly that no circle has enough for a
// score.
const min_score = 2.7

// The highest scores of all the shuffles, from lowest to highest.
pub type Chance { scores: List<F64> }

// Returns how many shuffles scored at least as much.
pub fn Chance.matches(self, score: F64) -> Size {
  @scores.size - @scores.partition_point(other => other < score)
}

// Returns the highest score that isn't unusual.
pub fn Chance.threshold(self) -> F64 { max(@scores[count - 1 - max_matches], min_score) }

pub fn p_value(matches: Size) -> F64 { F64(matches + 1) / F64(count + 1) }

// Returns none as soon as it's clear that no circle is unusual, which for most problems takes only
// a few dozen shuffles.
pub fn run(survey: Survey, nearest: [Nearest], seed: Int) -> Chance? {
  search = Search(survey, nearest)
  strongest = search.strongest(survey, survey.histories)
  if strongest <= min_score { return none }

  villages = survey.shuffled_villages()
  var dealt = copy survey.histories, rng = random.new(seed), scores = List<F64>(), matches = 0
  for _ in 0..count {
    survey.shuffle(villages, edit dealt, edit rng)
    score = search.strongest(survey, dealt)
    if score >= strongest { matches += 1 }
    if matches > max_matches { return none }
    scores.push(score)
  }

  Chance { scores: scores.sorted_by(score => score) }
}

// The circles without the villages that can't have any evidence, as positions in `villages`.
type Search { villages: List<Size>, circles: List<List<u32>> }

fn Search.new(survey: Survey, nearest: [Nearest]) -> Search {
  villages = survey.informative_villages()
  var positions = List<u32?>.filled(nearest.size, none), circles = List<List<u32>>()
  for at, village in villages { positions[village] = u32(at) }
  for around in nearest {
    circle = around.filter_map(village => positions[village])
    if not circle.is_empty() { circles.push(circle) }
  }

  Search { villages, circles }
}

// Returns the highest score of any circle over any period, or 0 if none has a score. `histories`
// is the real ones or a shuffle of them. A scan spends nearly all of its time here, so it skips
// each circle whose `spread` shows that it can't be the best.
fn Search.strongest(self, survey: Survey, histories: [History]) -> F64 {
  borrowed = @villages.map(village => survey.borrowed(village, histories))
  var best = 0.0
  for weeks in 1..=recent_weeks {
    evidence =
      List.filled_by(@villages.size, at => histories[@villages[at]].evidence(borrowed[at], weeks))
    gauges = evidence.map(it => (it.excess(), it.spread()))
    for circle in @circles {
      var excess = 0.0, spread = 0.0, total = Evidence {}, in_total = 0
      for last, at in circle {
        excess += gauges[at].0
        spread += gauges[at].1
        if excess * excess.abs() <= best * spread { continue }

        for inside in circle[in_total..last + 1] { total = total.plus(evidence[inside]) }
        in_total = last + 1
        if total.score() is some(score) { best = max(best, score) }
      }
    }
  }

  best
}
