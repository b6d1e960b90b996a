// The clusters that a scan finds in its census.
import ./census { Census }
import ./episodes { Heard }
import ./hot_spots { HotSpot }
import ./lending { Lending }
import ./mix
import ./places
import ./state { Cluster, CropCount, VillageCount }
import ./survey { recent_weeks, Survey }
import ./weekly { week_of }

// A circle has a village at its center, and stops at whichever of these it reaches first.
const max_radius_km = 25.0
const max_villages = 50

// `calls` is how many there were in the studied weeks, and `episodes` how many of those counted.
pub data Findings { calls: Int, episodes: Int, clusters: List<Cluster> }

// Returns the clusters of every problem, ranked.
pub fn Findings.new(census: Census, seed: Int) -> Findings {
  counted = census.episodes()
  all_calls = weekly.of_calls(counted, census.villages.size, census.through)
  by_problem = weekly.by_problem(counted, census.problems.size)

  nearest = places.nearest(census.places, max_radius_km, max_villages)
  lending = Frozen.of(Lending(all_calls.map(history => history.earlier.calls), nearest))
  var clusters = List<Cluster>()
  for problem, cases in by_problem {
    if cases.count(case => week_of(case, census.through) < recent_weeks) < mix.min_cases {
      continue
    }

    survey = Survey(weekly.with_cases(all_calls, cases, census.through), lending)
    for spot in hot_spots.find(survey, nearest, seed) {
      clusters.push(describe(census, problem, spot, survey, cases))
    }
  }

  clusters.sort_by(cluster => (cluster.matches, -cluster.score, cluster.problem[..]))
  Findings { calls: census.studied_calls(), episodes: counted.size, clusters }
}

fn describe(
  census: Census,
  problem: Size,
  spot: HotSpot,
  survey: Survey,
  cases: [Heard],
) -> Cluster {
  var villages = List<VillageCount>(), expected = 0
  for village in spot.villages {
    history = survey.histories[village]
    (recent, whole) = (history.recent(spot.weeks), history.whole())
    expected += survey.expected(village, spot.weeks)
    villages.push(VillageCount {
      id: census.villages[village],
      cases: recent.cases,
      calls: recent.calls,
      earlier_cases: whole.cases - recent.cases,
      earlier_calls: whole.calls - recent.calls,
    })
  }

  var crops = Map<Text, Int>()
  for case in cases {
    if week_of(case, census.through) < spot.weeks and spot.villages.has(case.village) {
      crops.increment(census.crops[case.crop])
    }
  }

  center = census.places[spot.villages[0]]
  Cluster {
    problem: census.problems[problem],
    center,
    radius_km: center.km_to(census.places[spot.villages[spot.villages.size - 1]]),
    weeks: spot.weeks,
    expected: mix.to_float(expected),
    score: spot.score,
    matches: spot.matches,
    villages,
    crops: crops.map((crop, count) => CropCount { crop, cases: count }).sorted_by(it => -it.cases),
  }
}
