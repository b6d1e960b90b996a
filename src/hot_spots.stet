// The circles where one problem's share has gone up by more than chance explains.
import ./history { is_share_up, recent_weeks, History, Weeks }
import ./mix { Evidence }
import ./places { Nearest }
import ./search
import ./shuffles
import ./survey { Survey }

// `villages` begins with the center. `matches` is how many shuffles scored as much.
pub data HotSpot { villages: List<Size>, weeks: Weeks, score: F64, matches: Size }

// Returns the hot spots, strongest first.
pub fn find(survey: Survey, nearest: [Nearest], seed: Int) -> List<HotSpot> {
  // However many calls an area makes, it isn't a hot spot unless its mix has changed.
  claim every spot in result { is_any_share_up(survey.histories, spot.villages, spot.weeks) }

  // Each is a circle that as a whole has at least three cases, and more than are expected.
  claim every spot in result { is_circle(nearest, spot.villages) }
  claim every spot in result { has_excess(survey, spot.villages, spot.weeks) }

  // At most 9 of the 999 shuffles scored as much.
  claim every spot in result { spot.matches <= 9 and spot.score > 2.7 }
  claim if shuffles.run(survey, nearest, seed) returns some(shuffled) {
    every spot in result { spot.matches == shuffled.matches(spot.score) }
  }

  // No village is in two of them.
  claim are_all_apart(result)

  chance = shuffles.run(survey, nearest, seed) else return []
  threshold = chance.threshold()
  ceilings =
    List.filled_by(nearest.size, village => search.ceiling(survey, village, survey.histories))

  // Only each center's best circle waits, since in a wide outbreak nearly all of them are unusual.
  var waiting = Heap<Circle>(), spots = List<HotSpot>(), taken = Set<Size>()
  for center in 0..nearest.size {
    if nearest[center].sum(village => ceilings[village]) <= threshold { continue }
    if best_circle(survey, nearest, center, taken, threshold) is some(best) {
      waiting.push(best, is_better)
    }
  }

  while waiting.pop(is_better) is some(Circle { center, size, weeks, score }) {
    invariant every circle in waiting.items() { circle.is_unusual(survey, nearest, threshold) }
    invariant every spot in spots {
      every village in spot.villages { taken.has(village) }
    }

    invariant are_all_apart(spots)

    villages = nearest[center][..size]
    if villages.any(village => taken.has(village)) {
      if best_circle(survey, nearest, center, taken, threshold) is some(smaller) {
        waiting.push(smaller, is_better)
      }

      continue
    }

    taken.extend(villages)
    spots.push(HotSpot { villages, weeks, score, matches: chance.matches(score) })
  }

  spots
}

pub spec fn is_any_share_up(histories: [History], villages: [Size], weeks: Weeks) -> Bool {
  any village in villages {
    village < histories.size and is_share_up(histories[village], weeks)
  }
}

pub spec fn is_circle(nearest: [Nearest], villages: [Size]) -> Bool {
  any around in nearest {
    villages.size <= around.size and around[..villages.size] == villages
  }
}

pub spec fn has_excess(survey: Survey, villages: [Size], weeks: Weeks) -> Bool {
  cases = villages.sum(village => survey.cases_in(village, weeks))
  cases >= 3 and cases * mix.unit > villages.sum(village => survey.expected_in(village, weeks))
}

spec fn are_all_apart(spots: [HotSpot]) -> Bool {
  every later in 0..spots.size {
    every earlier in 0..later {
      every village in spots[later].villages { not spots[earlier].villages.has(village) }
    }
  }
}

// The first `size` of the villages that are nearest to `center`, over the last `weeks`.
data Circle { center: Size, size: Size, weeks: Weeks, score: F64 }

// Of circles with the same score, the smallest says best where the problem is.
fn is_better(a: Circle, b: Circle) -> Bool {
  (-a.score, a.size, a.center, a.weeks) < (-b.score, b.size, b.center, b.weeks)
}

// Returns the best circle around `center` that's above the threshold and has no village that's
// taken.
fn best_circle(
  survey: Survey,
  nearest: [Nearest],
  center: Size,
  taken: Set<Size>,
  threshold: F64,
) -> Circle? {
  claim if result is some(circle) { circle.is_unusual(survey, nearest, threshold) }

  around = nearest[center]
  free = around[..around.find_where(village => taken.has(village)) else around.size]
  var best: Circle? = none
  for weeks in 1..=recent_weeks {
    for (size, score) in scores_outward(survey, free, weeks) {
      circle = Circle { center, size, weeks, score }
      if best is some(other) and is_better(other, circle) { continue }
      if score > threshold { best = circle }
    }
  }

  best
}

// Returns the size and the score of each circle around one village that has a score.
fn scores_outward(survey: Survey, around: [Size], weeks: Weeks) -> List<(Size, F64)> {
  claim every found in result {
    found.0 <= around.size and is_any_share_up(survey.histories, around[..found.0], weeks)
  }

  claim every found in result { has_excess(survey, around[..found.0], weeks) }

  var scores = List<(Size, F64)>(), total = Evidence {}
  for last, village in around {
    invariant if total.recent.cases * mix.unit > total.expected {
      is_any_share_up(survey.histories, around[..last], weeks)
    }

    spec cases = around[..last].sum(each => survey.cases_in(each, weeks))

    invariant total.recent.cases <= cases
    invariant total.recent.cases * mix.unit - total.expected
      == cases * mix.unit - around[..last].sum(each => survey.expected_in(each, weeks))

    added = survey.evidence(village, weeks)
    if added.recent.calls == 0 { continue }  // A smaller circle has the same score.
    total = total.plus(added)
    if survey.score(total) is some(score) { scores.push((last + 1, score)) }
  }

  scores
}

spec fn Circle.is_unusual(self, survey: Survey, nearest: [Nearest], threshold: F64) -> Bool {
  @center < nearest.size
    and @size <= nearest[@center].size
    and is_any_share_up(survey.histories, nearest[@center][..@size], @weeks)
    and has_excess(survey, nearest[@center][..@size], @weeks)
    and @score > threshold
}
