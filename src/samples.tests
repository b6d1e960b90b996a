// Made-up villages, districts and clusters, for the tests that don't run the server.
import random { Rng }
import ./history { History }
import ./lending { Lending }
import ./mix { Tally }
import ./places { Nearest, Place }
import ./season { Season }
import ./state { Cluster, VillageCount }
import ./survey { Survey }

pub fn of(cases: Size, calls: Size) -> Tally { Tally { cases, calls } }

// `weeks` begins with the latest, and the village made no calls in any that it leaves out.
pub fn village(earlier: Tally, weeks: [Tally] = []) -> History {
  var history = History { earlier }
  for at, week in weeks { history.weeks[at] = week }
  history
}

// Villages 4.4 km apart on a line, with up to five in a circle.
pub fn line(size: Size) -> List<Nearest> {
  villages = List.filled_by(size, at => Place { latitude: F64(at) * 0.04, longitude: 35.0 })
  places.nearest(villages, 25.0, 5)
}

// Villages 440 m apart on a line, with 50 in a circle.
pub fn dense_line(size: Size) -> List<Nearest> {
  villages = List.filled_by(size, at => Place { latitude: F64(at) * 0.004, longitude: 35.0 })
  places.nearest(villages, 25.0, 50)
}

pub fn survey_of(histories: List<History>, nearest: [Nearest]) -> Survey {
  Survey(histories, Frozen.of(Lending(histories, nearest)))
}

// Villages 0 and 3 have no earlier calls and are next to village 1. Village 4 has no neighbor.
pub fn five_villages() -> Survey {
  survey_of(
    [
      village(of(0, 0), [of(2, 2)]),
      village(of(1, 15), [of(1, 5)]),
      village(of(0, 10), [of(0, 4)]),
      village(of(0, 0), [of(1, 3)]),
      village(of(0, 0), [of(3, 4)]),
    ],
    [[0, 3, 1], [1, 0], [2, 1], [3, 1], [4]],
  )
}

fn draw(edit rng: Rng, calls: Size, share: F64) -> Tally {
  var cases = 0
  for _ in 0..calls {
    if rng.chance(share) { cases += 1 }
  }

  Tally { cases, calls }
}

// A village whose calls are about the problem by chance, at `usual` before and at `recent` since.
// Its number of calls varies widely from week to week.
pub fn random_village(edit rng: Rng, usual: F64, recent: F64) -> History {
  var history = History { earlier: draw(edit rng, rng.below(6).pow(2), usual) }
  for edit week in history.weeks { week = draw(edit rng, rng.below(4).pow(2), recent) }
  history
}

// Every village has a share of its own, which goes up in one of every five.
pub fn random_district(edit rng: Rng, size: Size) -> List<History> {
  var histories = List<History>()
  for _ in 0..size {
    usual = rng.float() * 0.5
    histories.push(random_village(edit rng, usual, if rng.chance(0.2) { 0.9 } else { usual }))
  }

  histories
}

pub fn random_season(edit rng: Rng) -> Season {
  var season = Season { calls: 20 + rng.below(1_000) }
  for edit ordinary in season.ordinary {
    ordinary = [1.0, 0.0001, 0.1 + 0.8 * rng.float()][rng.below(3)]
  }

  for week, ordinary in season.ordinary {
    season.rivals[week] = (1.0 - ordinary) * F64(rng.below(3)) / 2.0
  }

  season
}

pub const somewhere = Place { latitude: 0.0, longitude: 35.0 }

// A cluster in which each village had 20 earlier calls about other problems, and now has `cases`
// calls about this one.
pub fn cluster(problem: Str, villages: [Text], cases: Size = 5) -> Cluster {
  Cluster {
    problem,
    center: somewhere,
    radius_km: 0.0,
    weeks: 1,
    expected: 1.0,
    score: 9.0,
    matches: 0,
    villages: villages.map(id => {
      VillageCount { id, cases, calls: cases, earlier_cases: 0, earlier_calls: 20 }
    }),
    crops: [],
  }
}
