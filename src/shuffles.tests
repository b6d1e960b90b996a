import ./history { recent_weeks, History }
import ./mix { Allowance, Tally }
import ./samples
import ./search { plain_strongest }
import ./season { Season }

test "the threshold and the p-values are those that searching every shuffle in full gives" (
  seed: u32,
) {
  var rng = random.new(seed)
  nearest = samples.line(6)
  survey = samples.survey_of(samples.random_district(edit rng, 6), nearest)

  var dealer = random.new(seed), dealt = copy survey.histories, scores = List<F64>()
  var deck = Deck(survey)
  for _ in 0..999 {
    deck.shuffle(edit dealt, edit dealer)
    scores.push(plain_strongest(survey, nearest, dealt))
  }

  threshold = max(scores.sorted_by(score => -score)[9], 2.7)
  strongest = plain_strongest(survey, nearest, survey.histories)
  chance = run(survey, nearest, seed)
  expect chance?.threshold() == if strongest > threshold { some(threshold) } else { none }
  for score in scores.filter(score => score > threshold) {
    if chance is some(it) {
      expect it.matches(score) == scores.count(other => other >= score)
    }
  }
}

test "the shuffles give the chance that can be worked out exactly" {
  // All 3 cases fall in the 3 recent calls of 10 in one of 120 shuffles, or 8.3 in 999.
  var history = History { earlier: Tally { calls: 7 } }, unusual = 0
  history.weeks[0] = Tally { cases: 3, calls: 3 }
  survey = samples.survey_of([history], [[0]])
  score = history.evidence(Tally {}, 1, Allowance {}).score() else panic("the share is up")
  for seed in 0..200 {
    chance = run(survey, [[0]], seed) else continue
    expect chance.matches(score) <= 9 and chance.threshold() < score
    unusual += 1
  }

  // At most 9 match with a probability of 0.675, so this is 135 give or take 7.
  expect 115 <= unusual <= 155
}

test "where no share has changed, about one scan in 100 finds something unusual" {
  nearest = samples.line(12)
  var rng = random.new(7), alarms = 0
  for seed in 0..2_000 {
    // Quiet villages are taken to be like their neighbors, so here all are alike.
    var histories = List<History>()
    for _ in 0..12 { histories.push(samples.random_village(edit rng, 0.2, 0.2)) }
    if run(samples.survey_of(histories, nearest), nearest, seed) is not none { alarms += 1 }
  }

  expect 8 <= alarms <= 32
}

test "where only the season has changed, about one scan in 100 finds something unusual" {
  set_time_limit(120s)

  // The second is a pest that's never heard of out of season, and the third has a rival.
  (usual, ordinary, rivals) = each((0.3, 0.5, 0.0), (0.0, 0.7, 0.0), (0.1, 0.4, 0.3))
  season = Season { ordinary: [ordinary; recent_weeks], rivals: [rivals; recent_weeks] }
  nearest = samples.line(12)
  var rng = random.new(7), alarms = 0
  for seed in 0..6_000 {
    var histories = List<History>()
    for _ in 0..12 {
      histories.push(
        samples.random_village(edit rng, usual, 1.0 - rivals - ordinary * (1.0 - usual))
      )
    }

    var survey = samples.survey_of(histories, nearest)
    survey.allow_for(season)
    if run(survey, nearest, seed) is not none { alarms += 1 }
  }

  // This is 60 give or take 8.
  expect 36 <= alarms <= 84
}
