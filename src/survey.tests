// A village whose recent calls were all in the latest week.
fn village(cases: Size, calls: Size, earlier_cases: Size, earlier_calls: Size) -> History {
  var history = History { earlier: Tally { cases: earlier_cases, calls: earlier_calls } }
  history.weeks[0] = Tally { cases, calls }
  history
}

// Villages 0 and 3 have no earlier calls and are next to village 1. Village 4 has no neighbor.
fn sample() -> Survey {
  Survey(
    [
      village(2, 2, 0, 0),
      village(1, 5, 1, 15),
      village(0, 4, 0, 9),
      village(1, 3, 0, 0),
      village(3, 4, 0, 0),
    ],
    [[0, 3, 1, 2], [1, 0], [2, 1], [3, 1], [4]],
  )
}

test "villages with no earlier calls are compared with their nearest neighbor, but not it with them" {
  survey = sample()
  compared = List.filled_by(5, at => survey.compared_with(at, survey.histories[at]))
  expect compared[each(0, 3)] == Tally { cases: 5, calls: 25 }
  expect compared[1] == Tally { cases: 2, calls: 20 }
  expect compared[4] == Tally { cases: 3, calls: 4 }
  expect survey.informative_villages() == [0, 3, 1, 4]
}

test "a shuffle keeps each pool's cases, and gives each village its share of them on average" {
  survey = sample()
  var rng = random.new(1), totals = [0; 4]
  for _ in 0..10_000 {
    dealt = survey.shuffle([0, 3, 1, 4], edit rng)
    expect dealt[..3].sum(history => history.whole().cases) == 5 and dealt[3] == survey.histories[4]
    for at, history in dealt { totals[at] += history.weeks[0].cases }
  }

  for at, expected in [4_000, 6_000, 10_000, 30_000] { expect (totals[at] - expected).abs() < 200 }
}
