// How often chance alone gives a score. Each shuffle is searched as the real calls are, and only
// its highest score is kept, which allows for how many circles and periods were tried.
import random
import ./deck { Deck }
import ./places { Nearest }
import ./search { Search }
import ./survey { Survey }

// The claims spell these numbers out, so that a slip in a constant fails a proof (soundness.stet).
pub const count = 999

// A score is unusual if at most this many shuffles match it, which is a p-value of 0.01. The usual
// 0.05 would give a false alarm in most scans of a few dozen problems.
pub const max_matches = 9

// Even a circle that's tested alone needs this score for a p-value of 0.01. The shuffles may ask
// for less, when they scatter a rare problem's cases so thinly that no circle has enough for a
// score.
const min_score = 2.7

// The highest scores of all the shuffles, from lowest to highest. Only those above the threshold
// can match a cluster's, so the others may have been raised as far as that.
pub type Chance { scores: List<F64> }
  claim @scores.size == count
  claim every later in 0..count {
    every earlier in 0..=later { @scores[earlier] <= @scores[later] }
  }

// Returns how many shuffles scored at least as much.
pub fn Chance.matches(self, score: F64) -> Size {
  claim if score > 0.0 { result == @scores.count(other => other >= score) }
  claim if score > @threshold() { result <= 9 and score > 2.7 }

  @scores.size - @scores.partition_point(other => other < score)
}

// Returns the highest score that isn't unusual.
pub fn Chance.threshold(self) -> F64 { max(@scores[count - 1 - max_matches], min_score) }

pub fn p_value(matches: Size) -> F64 {
  claim if matches <= 9 { 0.001 <= result <= 0.01 }

  F64(matches + 1) / F64(count + 1)
}

// Returns none as soon as it's clear that no circle is unusual, which for most problems takes only
// a few dozen shuffles.
pub fn run(survey: Survey, nearest: [Nearest], seed: Int) -> Chance? {
  search = Search(survey, nearest)
  strongest = search.strongest(survey, survey.histories, min_score)
  if strongest <= min_score { return none }

  var dealt = copy survey.histories, rng = random.new(seed), scores = List<F64>(), matches = 0
  var deck = Deck(survey), floor = min_score
  for _ in 0..count {
    invariant floor >= 0.0 and every score in scores { score >= 0.0 }

    deck.shuffle(edit dealt, edit rng)
    score = search.strongest(survey, dealt, floor)
    if score >= strongest { matches += 1 }
    if matches > max_matches { return none }
    scores.push(score)

    // The threshold will be at least this, so a lower score needn't be found.
    if score > floor and scores.size > max_matches {
      floor = scores.sorted_by(it => -it)[max_matches]
    }
  }

  Chance { scores: scores.sorted_by(score => score) }
}
