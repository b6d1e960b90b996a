// The circles where one problem's share has risen by more than chance explains.
import ./mix { Evidence }
import ./places { Nearest }
import ./shuffles
import ./survey { has_risen, recent_weeks, History, Survey, Weeks }

// `villages` begins with the center. `matches` is how many shuffles scored as much.
pub data HotSpot { villages: List<Size>, weeks: Weeks, score: F64, matches: Size }

// Returns the hot spots, strongest first.
pub fn find(survey: Survey, nearest: [Nearest], seed: Int) -> List<HotSpot> {
  // However many calls an area makes, it isn't a hot spot unless its mix has changed.
  claim every spot in result { has_rise(survey.histories, spot.villages, spot.weeks) }

  // Each is a circle that as a whole has at least three cases, and more than are expected.
  claim every spot in result { is_circle(nearest, spot.villages) }
  claim every spot in result { has_excess(survey, spot.villages, spot.weeks) }

  // At most 9 of the 999 shuffles scored as much.
  claim every spot in result { spot.matches <= 9 and spot.score > 2.7 }
  claim if shuffles.run(survey, nearest, seed) returns some(shuffled) {
    every spot in result { spot.matches == shuffled.matches(spot.score) }
  }

  // No village is in two of them.
  claim are_all_apart(result)

  chance = shuffles.run(survey, nearest, seed) else return []

  // Of circles with the same score, the smallest says best where the problem is.
  ranked = circles_above(survey, nearest, chance.threshold())
    .sorted_by(circle => (-circle.score, circle.size, circle.center, circle.weeks))

  var spots = List<HotSpot>(), taken = Set<Size>()
  for Circle { center, size, weeks, score } in ranked {
    invariant every spot in spots {
      every village in spot.villages { taken.has(village) }
    }

    invariant are_all_apart(spots)

    villages = nearest[center][..size]
    if villages.any(village => taken.has(village)) { continue }
    taken.extend(villages)
    spots.push(HotSpot { villages, weeks, score, matches: chance.matches(score) })
  }

  spots
}

pub spec fn has_rise(histories: [History], villages: [Size], weeks: Weeks) -> Bool {
  any village in villages {
    village < histories.size and has_risen(histories[village], weeks)
  }
}

pub spec fn is_circle(nearest: [Nearest], villages: [Size]) -> Bool {
  any around in nearest {
    villages.size <= around.size and around[..villages.size] == villages
  }
}

pub spec fn has_excess(survey: Survey, villages: [Size], weeks: Weeks) -> Bool {
  cases = villages.sum(village => survey.cases_in(village, weeks))
  cases >= 3 and cases * mix.unit > villages.sum(village => survey.expected_in(village, weeks))
}

spec fn are_all_apart(spots: [HotSpot]) -> Bool {
  every later in 0..spots.size {
    every earlier in 0..later {
      every village in spots[later].villages { not spots[earlier].villages.has(village) }
    }
  }
}

// The first `size` of the villages that are nearest to `center`, over the last `weeks`.
data Circle { center: Size, size: Size, weeks: Weeks, score: F64 }

fn circles_above(survey: Survey, nearest: [Nearest], threshold: F64) -> List<Circle> {
  claim every circle in result { circle.has_rise(survey.histories, nearest) }
  claim every circle in result {
    circle.has_excess(survey, nearest) and circle.score > threshold
  }

  var circles = List<Circle>()
  for center in 0..nearest.size {
    for weeks in 1..=recent_weeks {
      for (size, score) in scores_outward(survey, nearest[center], weeks) {
        if score > threshold { circles.push(Circle { center, size, weeks, score }) }
      }
    }
  }

  circles
}

// Returns the size and the score of each circle around one village that has a score.
fn scores_outward(survey: Survey, around: Nearest, weeks: Weeks) -> List<(Size, F64)> {
  claim every found in result {
    found.0 <= around.size and has_rise(survey.histories, around[..found.0], weeks)
  }

  claim every found in result { has_excess(survey, around[..found.0], weeks) }

  var scores = List<(Size, F64)>(), total = Evidence {}
  for last, village in around {
    invariant if total.recent.cases * mix.unit > total.expected {
      has_rise(survey.histories, around[..last], weeks)
    }

    spec cases = around[..last].sum(each => survey.cases_in(each, weeks))

    invariant total.recent.cases <= cases
    invariant total.recent.cases * mix.unit - total.expected
      == cases * mix.unit - around[..last].sum(each => survey.expected_in(each, weeks))

    added = survey.evidence(village, weeks)
    if added.recent.calls == 0 { continue }  // A smaller circle has the same score.
    total = total.plus(added)
    if total.score() is some(score) { scores.push((last + 1, score)) }
  }

  scores
}

spec fn Circle.has_excess(self, survey: Survey, nearest: [Nearest]) -> Bool {
  @center < nearest.size
    and @size <= nearest[@center].size
    and has_excess(survey, nearest[@center][..@size], @weeks)
}

spec fn Circle.has_rise(self, histories: [History], nearest: [Nearest]) -> Bool {
  @center < nearest.size
    and @size <= nearest[@center].size
    and has_rise(histories, nearest[@center][..@size], @weeks)
}
