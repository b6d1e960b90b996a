import random
import tasks
import ./mix { Tally }
import ./samples { of }

// A village with 10 calls a week, of which `cases` are about the problem.
fn steady(cases: Size) -> History {
  samples.village(of(12 * cases, 120), [of(cases, 10); recent_weeks])
}

fn spots_in(histories: List<History>, seed: Int = 1) -> List<HotSpot> {
  nearest = samples.line(histories.size)
  find(samples.survey_of(histories, nearest), nearest, seed)
}

test "outbreaks are found where and when they are, strongest first" {
  var histories = List.filled(20, steady(1))
  histories[2].weeks[0].cases = 8
  for village in 11..14 {
    for week in 0..2 { histories[village].weeks[week].cases = 6 }
  }

  spots = spots_in(histories)
  expect spots.map(spot => (spot.villages.sorted(), spot.weeks, spot.matches))
    == [([11, 12, 13], 2, 0), ([2], 1, 0)]
}

test "a village that always has the problem isn't a hot spot, even when it calls 100 times as much" {
  var histories = List.filled(9, steady(1))
  histories[4] = steady(8)
  expect spots_in(histories).is_empty()
  histories[4].weeks[0] = Tally { cases: 800, calls: 1_000 }
  expect spots_in(histories).is_empty()
}

test "any rise in calls that keeps each village's mix finds nothing" (
  villages: List<(u8, [u8; 4])>,
) {
  histories = villages.first_items(20).map(((share, times)) => {
    var history = steady(share % 11)
    for at, edit week in history.weeks {
      week = Tally { cases: week.cases * times[at], calls: week.calls * times[at] }
    }

    history
  })

  expect spots_in(histories).is_empty()
}

test "a village that never called before is a hot spot only if it's unlike its neighbor" {
  var histories: List<History> = [steady(1), steady(7), History {}]
  histories[2].weeks[0] = Tally { cases: 70, calls: 100 }
  expect spots_in(histories).is_empty()
  histories[1] = steady(1)
  expect spots_in(histories).map(spot => spot.villages) == [[2]]
}

test "a new neighbor with other problems doesn't make a village's usual mix a hot spot" {
  var histories: List<History> = [steady(6), History {}]
  histories[0].weeks[0] = Tally { cases: 600, calls: 1_000 }
  histories[1].weeks[2] = Tally { calls: 1_000 }
  expect spots_in(histories).is_empty()
}

test "hot spots are ranked and unusual, and a seed repeats them" (seed: u32) {
  var rng = random.new(seed)
  histories = samples.random_district(edit rng, 10)
  spots = spots_in(histories, seed)
  expect spots == spots_in(histories, seed)
  expect spots.all(spot => spot.matches <= 9)
  for at in 1..spots.size { expect spots[at - 1].score >= spots[at].score }
}

test "many new villages that borrow the same calls don't hide an outbreak somewhere else" {
  // All 21 are in each other's circles, and only the first has called before.
  var histories = List.filled(21, History {}), nearest = List<Nearest>()
  histories[0].earlier = Tally { cases: 9, calls: 30 }
  for village, edit history in histories {
    history.weeks[0] = Tally { cases: 6, calls: 20 }
    nearest.push(List.filled_by(21, step => (village + step) % 21))
  }

  histories.push(steady(1))
  histories[21].weeks[0].cases = 8
  nearest.push([21])
  expect find(samples.survey_of(histories, nearest), nearest, 1).map(spot => spot.villages)
    == [[21]]
}

// Searches `histories` on a line with 50 villages to a circle, within 2 KB for each village.
fn spots_in_little_memory(histories: List<History>) -> List<HotSpot> {
  nearest = samples.dense_line(histories.size)
  survey = samples.survey_of(histories, nearest)
  limits = tasks.Limits { memory: 2_000 * histories.size }
  tasks.isolated(limits, f: () => find(survey, nearest, 1))
}

test "a rise across the whole country takes no more memory to search than one outbreak" {
  var histories = List.filled(300, steady(1))
  histories[0].weeks[0].cases = 10
  expect spots_in_little_memory(histories).size == 1

  for edit history in histories { history.weeks[0].cases = 10 }
  expect spots_in_little_memory(histories).sum(spot => spot.villages.size) == 300
}

test "a search takes little memory, wherever and whenever the shares have gone up" (seed: u32) {
  var rng = random.new(seed), histories = List<History>()
  affected = rng.float()
  for _ in 0..200 {
    histories.push(
      samples.random_village(edit rng, 0.1, if rng.chance(affected) { 0.9 } else { 0.1 })
    )
  }

  expect spots_in_little_memory(histories) == plain_spots(histories, samples.dense_line(200))
}

// Ranks every circle over every period, and takes each unusual one that overlaps none before it.
fn plain_spots(histories: List<History>, nearest: [Nearest]) -> List<HotSpot> {
  survey = samples.survey_of(histories, nearest)
  chance = shuffles.run(survey, nearest, 1) else return []
  var circles = List<HotSpot>()
  for around in nearest {
    for weeks in 1..=recent_weeks {
      var total = Evidence {}
      for last, village in around {
        total = total.plus(survey.evidence(village, weeks))
        score = survey.score(total) else continue
        circles.push(HotSpot {
          villages: around[..=last],
          weeks,
          score,
          matches: chance.matches(score),
        })
      }
    }
  }

  var spots = List<HotSpot>()
  for circle in circles.sorted_by(it => (-it.score, it.villages.size)) {
    overlaps = spots.any(spot => spot.villages.any(village => circle.villages.has(village)))
    if circle.matches <= 9 and circle.score > 2.7 and not overlaps { spots.push(circle) }
  }

  spots
}

test "the hot spots are those that ranking every circle would give" (seed: u32) {
  var rng = random.new(seed), histories = samples.random_district(edit rng, 12)

  // Villages that are alike give circles with the same score.
  for at in 1..12 {
    if rng.chance(0.3) { histories[at] = histories[at - 1] }
  }

  expect spots_in(histories) == plain_spots(histories, samples.line(12))
}
