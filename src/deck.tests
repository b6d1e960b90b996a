import ./samples

test "a shuffle keeps each pool's cases, and gives each village its share of them on average" {
  survey = samples.five_villages()
  var deck = Deck(survey)
  expect deck.villages == [0, 1, 3, 4]
  var rng = random.new(1), totals = [0; 4], dealt = copy survey.histories
  for _ in 0..10_000 {
    deck.shuffle(edit dealt, edit rng)
    expect dealt[..4].sum(history => history.whole().cases) == 5 and dealt[4] == survey.histories[4]
    for at, village in [0, 3, 1, 4] { totals[at] += dealt[village].weeks[0].cases }
  }

  for at, expected in [4_000, 6_000, 10_000, 30_000] { expect (totals[at] - expected).abs() < 200 }
}
