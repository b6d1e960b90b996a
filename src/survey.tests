// A village whose recent calls were all in the latest week.
fn village(cases: Size, calls: Size, earlier_cases: Size, earlier_calls: Size) -> History {
  var history = History { earlier: Tally { cases: earlier_cases, calls: earlier_calls } }
  history.weeks[0] = Tally { cases, calls }
  history
}

// Villages 0 and 3 have no earlier calls and are next to village 1. Village 4 has no neighbor.
fn sample() -> Survey {
  Survey(
    [
      village(2, 2, 0, 0),
      village(1, 5, 1, 15),
      village(0, 4, 0, 9),
      village(1, 3, 0, 0),
      village(3, 4, 0, 0),
    ],
    [[0, 3, 1, 2], [1, 0], [2, 1], [3, 1], [4]],
  )
}

test "villages with no earlier calls borrow their nearest neighbor's, and leave its pool alone" {
  survey = sample()
  expect survey.pool(each(0, 3)) == Tally { cases: 4, calls: 20 }
  expect survey.pool(1) == Tally { cases: 2, calls: 20 }
  expect survey.pool(4) == Tally { cases: 3, calls: 4 }
  expect survey.informative_villages() == [1, 4, 0, 3]
}

test "shuffles give each village its expected cases on average, and never more than its pool has" {
  survey = sample()
  var rng = random.new(1), totals = [0; 4]
  for _ in 0..10_000 {
    dealt = survey.shuffle([1, 4, 0, 3], edit rng)
    expect dealt[0][0] <= 2 and dealt[1] == [3; 4] and dealt[2][0] + dealt[3][0] <= 4
    for at, cases in dealt { totals[at] += cases[0] }
  }

  for at, expected in [5_000, 30_000, 4_000, 6_000] { expect (totals[at] - expected).abs() < 200 }
}
