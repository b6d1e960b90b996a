// What a scan reads from the stored calls, and the clusters that it finds in them.
import time { Date, DayNumber }
import ./episodes { Heard }
import ./hot_spots { HotSpot }
import ./lending { Lending }
import ./mix
import ./places { Place }
import ./state { Cluster, CropCount, State, VillageCount }
import ./survey { earlier_weeks, recent_weeks, History, Survey }

// A circle has a village at its center, and stops at whichever of these it reaches first.
const max_radius_km = 25.0
const max_villages = 50

const studied_days = 7 * (recent_weeks + earlier_weeks)

// A compact copy of what a scan needs, so that its long work can run away from the store. A call's
// numbers are positions in these lists.
pub type Census {
  through: DayNumber,
  villages: List<Text>,
  places: List<Place>,
  problems: List<Text>,
  crops: List<Text>,
  calls: List<Heard>,
}

// Gives each name the next number when it's first seen.
fn number_of(edit numbers: Map<Text, Size>, name: Str) -> Size {
  numbers.get_or_insert(name, numbers.size)
}

pub fn Census.new(state: State, through: Date) -> Census {
  var villages = Map<Text, Size>(), problems = Map<Text, Size>(), village_places = List<Place>()
  for row in state.villages.all() {
    _ = number_of(edit villages, row.key())
    village_places.push(row.value().place)
  }

  // A call from just before the studied weeks can make one inside them a repeat.
  last_day = through.day_number()
  first_day = last_day + 1 - studied_days - episodes.gap_days
  var farms = Map<Text, Size>(), crops = Map<Text, Size>(), calls = List<Heard>()
  for row in state.calls.all_by(it => it.day).from(first_day).through(last_day) {
    call = row.value()
    calls.push(Heard {
      farm: number_of(edit farms, call.farm),
      problem: number_of(edit problems, call.problem),
      crop: number_of(edit crops, call.crop),
      village: villages.get(call.village) else panic("a call's village is listed"),
      day: call.day.day_number(),
    })
  }

  Census {
    through: last_day,
    villages: villages.keys(),
    places: village_places,
    problems: problems.keys(),
    crops: crops.keys(),
    calls,
  }
}

// `calls` is how many there were in the studied weeks, and `episodes` how many of those counted.
pub data Findings { calls: Int, episodes: Int, clusters: List<Cluster> }

// Returns the clusters of every problem, ranked.
pub fn Census.findings(self, seed: Int) -> Findings {
  var calls = 0, by_problem = List.filled(@problems.size, List<Heard>())
  var all_calls = List.filled(@villages.size, History {})
  for at, begins in episodes.beginnings(@calls) {
    call = @calls[at]
    if @through - call.day >= studied_days { continue }
    calls += 1
    if begins {
      by_problem[call.problem].push(call)
      all_calls[call.village].in_week(@week_of(call)).calls += 1
    }
  }

  nearest = places.nearest(@places, max_radius_km, max_villages)
  lending = Frozen.of(Lending(all_calls.map(history => history.earlier.calls), nearest))
  var clusters = List<Cluster>()
  for problem, cases in by_problem {
    if cases.count(case => @week_of(case) < recent_weeks) < mix.min_cases { continue }
    var histories = copy all_calls
    for case in cases { histories[case.village].in_week(@week_of(case)).cases += 1 }

    survey = Survey(histories, lending)
    for spot in hot_spots.find(survey, nearest, seed) {
      clusters.push(@describe(problem, spot, survey, cases))
    }
  }

  clusters.sort_by(cluster => (cluster.matches, -cluster.score, cluster.problem[..]))
  Findings { calls, episodes: by_problem.sum(cases => cases.size), clusters }
}

// The seven days that end on the scan's day are week 0.
fn Census.week_of(self, call: Heard) -> Size { (@through - call.day) / 7 }

fn Census.describe(self, problem: Size, spot: HotSpot, survey: Survey, cases: [Heard]) -> Cluster {
  var villages = List<VillageCount>(), expected = 0
  for village in spot.villages {
    history = survey.histories[village]
    (recent, whole) = (history.recent(spot.weeks), history.whole())
    expected += survey.expected(village, spot.weeks)
    villages.push(VillageCount {
      id: @villages[village],
      cases: recent.cases,
      calls: recent.calls,
      earlier_cases: whole.cases - recent.cases,
      earlier_calls: whole.calls - recent.calls,
    })
  }

  var crops = Map<Text, Int>()
  for case in cases {
    if @week_of(case) < spot.weeks and spot.villages.has(case.village) {
      crops.increment(@crops[case.crop])
    }
  }

  center = @places[spot.villages[0]]
  Cluster {
    problem: @problems[problem],
    center,
    radius_km: center.km_to(@places[spot.villages[spot.villages.size - 1]]),
    weeks: spot.weeks,
    expected: mix.to_float(expected),
    score: spot.score,
    matches: spot.matches,
    villages,
    crops: crops.map((crop, count) => CropCount { crop, cases: count }).sorted_by(it => -it.cases),
  }
}
