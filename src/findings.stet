// The clusters and the rises that a scan finds in its census.
import ./census { Census }
import ./episodes { Heard }
import ./history { recent_weeks, History, Weeks }
import ./hot_spots { HotSpot }
import ./lending { Lending }
import ./mix
import ./places { Nearest, Place }
import ./season { Season }
import ./soundness {
  are_all_apart, has_true_counts, is_allowed_for, is_ranked, is_true_rise, is_warranted,
  shows_share_up,
}
import ./squares { Square }
import ./state { Cluster, CropCount, Rise, VillageCount }
import ./survey { Survey }
import ./weekly { week_of }

part proofs/findings

// A circle has a village at its center, and stops at whichever of these it reaches first. The
// claims spell out the 50, and the 20 below, so that a slip here fails a proof (soundness.stet).
const max_radius_km = 25.0
const max_villages = 50

// Advisers can type any crop, so a whole list could make a report too large to save.
const max_crops = 20

// `calls` is how many there were in the studied weeks, and `episodes` how many of those counted.
pub data Findings { calls: Int, episodes: Int, clusters: List<Cluster>, rises: List<Rise> }

// Returns the clusters and the rises of every problem, ranked.
pub fn Findings.new(census: Census, seed: Int) -> Findings {
  claim every cluster in result.clusters {
    has_true_counts(cluster, census) and is_warranted(cluster)
  }

  claim are_all_apart(result.clusters)
  claim is_ranked(result.clusters)
  claim every rise in result.rises { is_true_rise(rise, census) }

  // A cluster allows for a season just if that rise is listed, and says so.
  claim every cluster in result.clusters {
    cluster.in_season == is_allowed_for(cluster.problem, result.rises)
  }

  counted = census.episodes()
  all_calls = weekly.of_calls(counted, census.villages.size, census.through)
  by_problem = weekly.by_problem(counted, census.problems.size)

  nearest = places.nearest(census.places, max_radius_km, max_villages)
  lenders = Frozen.of(lending_of(census.places, all_calls))
  watched = squares.watched(census.places, all_calls)

  // All of the rises come first, since each season is told apart from the others.
  rises = rises_of(census, watched, all_calls, by_problem)
  is_in_season =
    census.problems.map(id => rises.any(rise => rise.problem == id and rise.allowed_for))
  together = weekly.with_cases(all_calls, cases_of_any(is_in_season, by_problem), census.through)

  var clusters = List<Cluster>()
  for problem, cases in by_problem {
    invariant every cluster in clusters {
      has_true_counts(cluster, census) and is_warranted(cluster)
    }

    invariant every cluster in clusters { census.problems[..problem].has(cluster.problem) }
    invariant every cluster in clusters {
      cluster.in_season == is_allowed_for(cluster.problem, rises)
    }

    if count_recent(cases, census) < mix.min_cases { continue }
    var survey = Survey(histories_of(census, problem, all_calls, by_problem), lenders)
    if is_in_season[problem] {
      survey.allow_for(Season.typical(watched, survey.histories, together))
    }

    clusters.append(clusters_of(census, problem, cases, survey, nearest, seed))
  }

  Findings {
    calls: census.studied_calls(),
    episodes: counted.size,
    clusters: ranked(clusters),
    rises,
  }
}

// Villages with no calls to lend are passed over, so a borrower needs at most a lender for each
// call.
fn lending_of(village_places: [Place], all_calls: [History]) -> Lending {
  can_lend = all_calls.map(history => history.earlier.calls > 0)
  sizes: List<Size> = all_calls.map(history => 1 + lending.limit(history))
  Lending(all_calls, places.nearest_among(village_places, can_lend, max_radius_km, sizes))
}

fn count_recent(cases: [Heard], census: Census) -> Size {
  cases.count(case => week_of(case, census.through) < recent_weeks)
}

// Returns each village's calls, and its cases of one problem.
fn histories_of(
  census: Census,
  problem: Size,
  all_calls: [History],
  by_problem: [List<Heard>],
) -> List<History> {
  proved require are_calls_of(census, all_calls, by_problem) and problem < by_problem.size
  claim are_histories_of(result, census, problem)

  histories = weekly.with_cases(all_calls, by_problem[problem], census.through)
  proof counted_by_name(census, problem, all_calls, histories)
  histories
}

// Returns the cases of all the problems that are `chosen`, as though they were one.
fn cases_of_any(chosen: [Bool], by_problem: [List<Heard>]) -> List<Heard> {
  var all = List<Heard>()
  for problem, cases in by_problem {
    if chosen[problem] { all.extend(cases) }
  }

  all
}

// Returns every problem's rise, ranked.
fn rises_of(
  census: Census,
  watched: [Square],
  all_calls: [History],
  by_problem: [List<Heard>],
) -> List<Rise> {
  proved require are_calls_of(census, all_calls, by_problem)
  claim every rise in result { is_true_rise(rise, census) }

  var rises = List<Rise>()
  for problem, cases in by_problem {
    if not squares.are_enough_for_a_rise(watched, count_recent(cases, census)) { continue }
    histories = histories_of(census, problem, all_calls, by_problem)
    if rise_of(census, problem, watched, histories) is some(rise) { rises.push(rise) }
  }

  rises.sorted_by(rise => (-rise.risen, rise.problem[..]))
}

fn rise_of(census: Census, problem: Size, watched: [Square], histories: [History]) -> Rise? {
  proved require are_histories_of(histories, census, problem)
  claim if result is some(rise) {
    rise.problem == census.problems[problem] and is_true_rise(rise, census)
  }

  period = try squares.find_rise(watched, histories)
  Rise {
    problem: census.problems[problem],
    weeks: period.weeks,
    squares: watched.size,
    risen: period.risen,
    cases: period.cases,
    usual: period.usual,
    allowed_for: census.seasonal.has(census.problems[problem]),
  }
}

// Returns one problem's clusters.
fn clusters_of(
  census: Census,
  problem: Size,
  cases: [Heard],
  survey: Survey,
  nearest: [Nearest],
  seed: Int,
) -> List<Cluster> {
  proved require are_histories_of(survey.histories, census, problem)
  proved require every around in nearest { around.size <= 50 and around.all_distinct(at => at) }
  claim every cluster in result {
    cluster.problem == census.problems[problem]
      and has_true_counts(cluster, census)
      and is_warranted(cluster)
  }

  claim every cluster in result { cluster.in_season == (survey.season is not none) }
  claim are_all_apart(result)

  spots = hot_spots.find(survey, nearest, seed)
  var clusters = List<Cluster>()
  for done, spot in spots {
    invariant clusters.size == done
    invariant every at, cluster in clusters {
      cluster.problem == census.problems[problem]
        and has_true_counts(cluster, census)
        and is_warranted(cluster)
        and has_villages(cluster, spots[at], census)
        and cluster.in_season == (survey.season is not none)
    }

    clusters.push(describe(census, problem, spot, survey, cases))
  }

  clusters
}

fn count_of(census: Census, village: Size, weeks: Weeks, survey: Survey) -> VillageCount {
  history = survey.histories[village]
  (recent, whole) = (history.recent(weeks), history.whole())
  VillageCount {
    id: census.villages[village],
    cases: recent.cases,
    calls: recent.calls,
    earlier_cases: whole.cases - recent.cases,
    earlier_calls: whole.calls - recent.calls,
  }
}

fn describe(
  census: Census,
  problem: Size,
  spot: HotSpot,
  survey: Survey,
  cases: [Heard],
) -> Cluster {
  proved require are_histories_of(survey.histories, census, problem)
  proved require spot.villages.size <= 50 and spot.villages.all_distinct(at => at)
  proved require hot_spots.is_any_share_up(survey.histories, spot.villages, spot.weeks)
  proved require hot_spots.has_excess(survey, spot.villages, spot.weeks)
  proved require spot.matches <= 9 and spot.score > 2.7
  claim result.problem == census.problems[problem] and has_villages(result, spot, census)
  claim result.matches == spot.matches and result.score == spot.score
  claim result.in_season == (survey.season is not none)
  claim has_true_counts(result, census)
  claim is_warranted(result)

  villages = spot.villages.map(village => count_of(census, village, spot.weeks, survey))
  expected = spot.villages.sum(village => survey.expected(village, spot.weeks))
  prove villages.sum(village => village.cases)
    == spot.villages.sum(village => survey.cases_in(village, spot.weeks))
  prove expected == spot.villages.sum(village => survey.expected_in(village, spot.weeks))
  spec total = villages.sum(village => village.cases)
  prove if total <= 1_000_000_000 { mix.to_float(expected) < F64(total) } by {
    mix.float_stays_below(expected, total)
  }

  prove villages.any(village => shows_share_up(village))

  center = census.places[spot.villages[0]]
  Cluster {
    problem: census.problems[problem],
    center,
    radius_km: center.km_to(census.places[spot.villages[spot.villages.size - 1]]),
    weeks: spot.weeks,
    expected: mix.to_float(expected),
    score: spot.score,
    matches: spot.matches,
    villages,
    crops: main_crops(census, spot, cases),
    in_season: survey.season is not none,
  }
}

// Returns the crops that have most of a hot spot's cases.
fn main_crops(census: Census, spot: HotSpot, cases: [Heard]) -> List<CropCount> {
  claim result.size <= 20

  var counts = Map<Size, Int>()
  for case in cases {
    if week_of(case, census.through) < spot.weeks and spot.villages.has(case.village) {
      counts.increment(case.crop)
    }
  }

  counts.entry_list()
    .sorted_by(it => (-it.value, census.crops[it.key][..]))
    .first_items(max_crops)
    .map(it => CropCount { crop: census.crops[it.key], cases: it.value })
}

fn ranked(take clusters: List<Cluster>) -> List<Cluster> {
  proved require clusters.all(cluster => cluster.score > 2.7) and are_all_apart(clusters)
  claim is_permutation(result, old clusters)
  claim is_ranked(result)
  claim are_all_apart(result)

  clusters.sort_by(cluster => (cluster.matches, -cluster.score, cluster.problem[..]))
  clusters
}
