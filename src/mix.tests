import ./samples { of }

fn evidence_of(earlier: Tally, recent: Tally) -> Evidence { evidence(recent, recent.plus(earlier)) }

test "one village's score is half of its table's G statistic" {
  // By hand: 10 ln(10/3.333) + 10 ln(10/16.667) + 10 ln(10/16.667) + 90 ln(90/83.333).
  expect evidence_of(of(10, 100), of(10, 20)).score() is some(score)
    and score.to_fixed(3) == "7.696"
  expect evidence_of(of(0, 3), of(3, 3)).score() is some(other) and other.to_fixed(3) == "4.159"
}

test "a share that's the same or lower has no score, and nor have two cases" {
  expect evidence_of(of(1, 3), of(1_000, 3_000)).score() is none
  expect evidence_of(of(10, 100), of(5, 100)).score() is none
  expect evidence_of(of(0, 1_000), of(2, 2)).score() is none
  expect evidence_of(of(0, 0), of(0, 0)).score() is none
}

test "a circle has no score when its village with the highest share merely calls more" {
  // The circle's own share goes from 35% to 59%.
  busier = evidence_of(of(60, 100), of(600, 1_000))
  expect busier.plus(evidence_of(of(10, 100), of(1, 10))).score() is none
}

test "a village with no recent calls, or no earlier ones, leaves a circle's score alone" {
  hot = evidence_of(of(10, 100), of(10, 20))
  (earlier, recent) = each((of(30, 90), of(0, 0)), (of(0, 0), of(30, 90)))
  expect hot.plus(evidence_of(earlier, recent)).score() == hot.score()
}

test "villages that borrow the same calls score about as one village would with those calls" {
  one = evidence(of(5, 10), of(14, 40), borrowed: 30)
  var total = Evidence {}
  for _ in 0..10 { total = total.plus(one) }

  // Counted ten times over, the borrowed calls would give 6.4.
  expect total.score() is some(score) and score.to_fixed(1) == "2.0"
  expect evidence_of(of(9, 30), of(50, 100)).score() is some(merged) and merged.to_fixed(1) == "1.9"
}

test "a season that's known from few calls scales down a busy circle's score" {
  // The cases vary as those of 1,000 × 1,000 / 2,000 calls do, which is 4 times the season's 125.
  town = evidence_of(of(700, 1_000), of(800, 1_000))
  expect town.score(season_calls: 125) == town.score().map(score => score / 5.0)
}

test "other seasons' calls are added only so far as they don't lower the share" {
  (cases, rival_calls, calls) =
    each((100, 100, 500), (100, 500, 600), (0, 100, 300), (0, -500, 170))
  (recent, usual) = (of(30, 100), of(100, 300))
  expect with_allowance(recent, usual, Allowance { cases, rival_calls }) == of(100 + cases, calls)
}
