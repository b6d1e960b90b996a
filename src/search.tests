import random
import ./deck { Deck }
import ./samples

// Scores every circle over every period, with nothing skipped.
pub fn plain_strongest(survey: Survey, nearest: [Nearest], histories: [History]) -> F64 {
  var best = 0.0
  for around in nearest {
    for weeks in 1..=recent_weeks {
      var total = Evidence {}
      for village in around {
        total = total.plus(
          histories[village].evidence(
            survey.borrowing.total(village, histories),
            weeks,
            survey.allowance(village, weeks),
          )
        )
        best = max(best, survey.score(total) else 0.0)
      }
    }
  }

  best
}

test "the fast search finds the same highest score as the plain one" (
  seed: u32,
  is_in_season: Bool,
) {
  var rng = random.new(seed)
  nearest = samples.line(12)
  var histories = samples.random_district(edit rng, 12)
  if rng.chance(0.5) {  // With a rare problem, many villages and circles are left out.
    for edit history in histories { history = samples.random_village(edit rng, 0.01, 0.04) }
  }

  var survey = samples.survey_of(histories, nearest)
  if is_in_season { survey.allow_for(samples.random_season(edit rng)) }
  (search, floor) = (Search(survey, nearest), [0.0, 10.0 * rng.float()][rng.below(2)])
  expect search.strongest(survey, survey.histories, floor)
    == max(plain_strongest(survey, nearest, survey.histories), floor)

  var deck = Deck(survey), dealt = copy survey.histories
  deck.shuffle(edit dealt, edit rng)
  expect search.strongest(survey, dealt, floor)
    == max(plain_strongest(survey, nearest, dealt), floor)
}

test "a village is left out of the search if no case can be dealt to it or to its lenders" {
  expect informative_villages(samples.five_villages()) == [0, 1, 3, 4]
}

// `ceiling` relies on this.
test "a period whose oldest week has no calls has the evidence of the shorter one" (seed: u32) {
  var rng = random.new(seed)
  var survey = samples.survey_of(samples.random_district(edit rng, 12), samples.line(12))
  if rng.chance(0.5) { survey.allow_for(samples.random_season(edit rng)) }
  for village, history in survey.histories {
    for weeks in 2..=recent_weeks {
      if history.weeks[weeks - 1].calls > 0 { continue }
      expect survey.evidence(village, weeks) == survey.evidence(village, weeks - 1)
    }
  }
}
