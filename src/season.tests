import random
import ./samples { of, village }

const silent = Tally {}

// The earlier calls of most of the villages here.
const usual_mix = of(30, 100)

// Each village is a square. Returns each week's ordinary share, in percent.
fn typical_of(histories: [History]) -> List<Text> {
  watched: List<Square> = List.filled_by(histories.size, at => [at])
  Season.typical(watched, histories, histories).ordinary.map(share => (100.0 * share).to_fixed(0))
}

test "each week has its own figure, and one with fewer cases than usual has no season" {
  histories =
    List.filled(8, village(usual_mix, [of(65, 100), of(44, 100), of(30, 100), of(10, 100)]))
  expect typical_of(histories) == ["50", "80", "100", "100"]
}

test "busy squares give about their median, or the stronger season of the two in the middle" {
  histories = [30, 37, 44, 51, 58, 65, 72, 79, 86].map(
    cases => village(usual_mix, [of(100 * cases, 10_000); 4])
  )

  // The first is left out, as the busiest.
  expect typical_of(histories[..8]) == ["60", "60", "60", "60"]
  expect typical_of(histories) == ["50", "50", "50", "50"]
}

test "quiet squares give the season of all their calls, though most have only cases" {
  // Of 60 calls, 12 are about other problems, where 42 would usually be.
  var histories = List.filled(31, village(usual_mix, [of(2, 2); 4]))
  for edit history in histories[19..] { history = village(usual_mix, [of(1, 2); 4]) }
  expect typical_of(histories) == ["29", "29", "29", "29"]
}

test "a silent week is like the nearest other, so a lone outbreak then isn't typical" {
  var histories = List.filled(8, village(usual_mix, [of(65, 100), silent, silent, of(44, 100)]))
  histories[0].weeks[1] = of(5_000, 5_000)
  expect typical_of(histories) == ["50", "50", "80", "80"]
}

test "a week with enough calls takes nothing from a far busier one" {
  histories = List.filled(7, village(usual_mix, [of(4, 5), of(300, 1_000)]))
  expect typical_of(histories)[0] == "29"
}

test "villages that keep their own mix, or have none yet, show no season" {
  var histories = [village(usual_mix, [of(30, 100); 4]), village(silent, [of(400, 500); 4])]
  expect Season.typical([[0, 1], [0, 1]], histories, histories).ordinary == [1.0; 4]
  expect Season.typical([[1], [1]], histories, histories).ordinary == [1.0; 4]
  histories[1].earlier = of(80, 100)
  expect Season.typical([[0, 1], [0, 1]], histories, histories).ordinary == [1.0; 4]
}

test "a village's allowance goes by the weeks in which it called" {
  season = Season { ordinary: [0.5, 0.8, 1.0, 1.0] }
  history = village(usual_mix, [of(0, 10), of(0, 50)])

  // Of its past 150 calls, 140 were ordinary, and in the last week those would have come to 280.
  expect season.allowance(history, 0, 1) == Allowance { cases: 130 }
  expect season.allowance(history, 20, 1) == Allowance { cases: 150 }

  // 45 of 60 recent calls were ordinary.
  expect season.allowance(history, 0, 2) == Allowance { cases: 33 }
  expect Season { ordinary: [1.0, 0.5, 1.0, 1.0] }.allowance(history, 0, 1)
    == Allowance { cases: 0 }
}

test "taking a season out of some calls and adding it again gives about as many cases" {
  season = Season { ordinary: [0.5, 1.0, 1.0, 1.0] }
  expect season.taken_from(village(usual_mix, [of(65, 100)])) == of(60, 200)
  expect season.taken_from(village(silent, [of(0, 10); 4])) == of(0, 40)

  var rng = random.new(1), history = village(usual_mix, [of(3_000, 10_000); 4])
  season.add_to(edit history, edit rng)
  expect (history.weeks[0].cases - 6_500).abs() < 150 and history.weeks[1] == of(3_000, 10_000)
}

test "a huge outbreak in one square gives the season that any other calls there would" (seed: u32) {
  var rng = random.new(seed), histories = samples.random_district(edit rng, 8 + rng.below(5))
  (week, calls) = (rng.below(recent_weeks), 10 + rng.below(100_000))
  watched: List<Square> = List.filled_by(histories.size, at => [at])
  histories[0].weeks[week] = of(rng.below(11), 10)
  before = Season.typical(watched, histories, histories).ordinary
  histories[0].weeks[week] = of(calls, calls)
  expect Season.typical(watched, histories, histories).ordinary == before
}

// The season is 60 calls in 100, so the ordinary share is 4/7. Every square shows
// it in one week. In each of the others, any number of squares are silent.
test "neither a huge outbreak in one square nor a handful of calls sets the season" (seed: u32) {
  var rng = random.new(seed), histories = List.filled(8 + rng.below(8), village(usual_mix))
  busy_week = rng.below(recent_weeks)
  for week in 0..recent_weeks {
    calling = if week == busy_week { 1.0 } else { rng.float().powi(3) }
    for edit history in histories {
      if rng.chance(calling) { history.weeks[week] = of(60, 100) }
    }
  }

  (week, are_cases) = (rng.below(recent_weeks), rng.chance(0.7))
  for _ in 0..rng.below(9) {
    edit heard = histories[rng.below(histories.size)].weeks[week]
    heard = heard.plus(of(Int(are_cases), 1))
  }

  farms = [0, 100, 5_000, 1_000_000][rng.below(4)]
  edit heard = histories[rng.below(histories.size)].weeks[week]
  heard = heard.plus(of(farms, farms))

  watched: List<Square> = List.filled_by(histories.size, at => [at])
  expect Season.typical(watched, histories, histories).ordinary.all(share => 0.52 < share < 0.62)
}

test "a rival's cases are told from the usual calls, whatever the villages' mixes" {
  // Each season adds a case for every usual call. The rival usually has 20 calls in 100.
  var histories = List<History>(), together = List<History>()
  for usual in [30, 30, 30, 30, 30, 30, 0, 0] {
    histories.push(village(of(usual, 100), [of(usual + 100, 300); 4]))
    together.push(village(of(usual + 20, 100), [of(usual + 220, 300); 4]))
  }

  season = Season.typical(List.filled_by(8, at => [at]), histories, together)
  expect season.ordinary[0].to_fixed(4) == "0.3333" and season.rivals[0].to_fixed(4) == "0.3333"
  expect season.allowance(histories[0], 0, 4) == Allowance { cases: 100, rival_calls: 100 }
  expect season.taken_from(histories[0]) == of(390, 1_300)

  var rng = random.new(1), history = village(usual_mix, [of(9_000, 30_000); 4])
  season.add_to(edit history, edit rng)
  expect (history.weeks[0].cases - 13_000).abs() < 300
}

test "a rival that has ended takes its cases back out of a village's past" {
  season = Season { ordinary: [1.0, 0.5, 1.0, 1.0], rivals: [0.0, 0.5, 0.0, 0.0] }
  history = village(usual_mix, [of(30, 100), of(30, 200)])
  expect season.allowance(history, 0, 1) == Allowance { cases: 0, rival_calls: -100 }
}
