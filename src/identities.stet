// Gives each cluster its number, which it keeps from one scan to the next.
import time { Date }
import ./state { Cluster, Sighting, State, Track }
import ./tracking { Area, Known }

// A cluster that drops out of the reports keeps its number if it's back within this many days.
const remembered_days = 28

// The clusters that a new one could continue, by problem, and how many numbers have been given out.
pub type Memory { known: Map<Text, List<Known>>, numbers_used: Int }

fn area_of(cluster: Cluster) -> Area {
  villages = cluster.villages.map(village => village.id)
  Area { villages, center: cluster.center, radius_km: cluster.radius_km }
}

pub fn Memory.new(state: State, through: Date) -> Memory {
  var known = Map<Text, List<Known>>()
  for row in state.tracks.all_by(it => it.last_seen).from(through.day_number() - remembered_days) {
    key = row.value().last_sighting
    Sighting { number, cluster } = state.sightings.get(key) else panic("sightings aren't removed")
    earlier = Known { number, last_scan: key.0, area: area_of(cluster) }
    known.get_or_insert(cluster.problem, []).push(earlier)
  }

  Memory { known, numbers_used: state.tracks.size() }
}

pub data Merge { number: Int, into: Int }

// `sightings` is ranked.
pub data Report { sightings: List<Sighting>, merges: List<Merge> }

pub fn Memory.identify(self, ranked: [Cluster]) -> Report {
  var kept_numbers = List<Int?>.filled(ranked.size, none), merged = List<(Int, Int)>()
  for problem, known in @known {
    ranks = List.filled_by(ranked.size, at => at).filter(at => ranked[at].problem == problem)
    succession = tracking.follow(known, ranks.map(at => area_of(ranked[at])))
    for found, continued in succession.continues {
      kept_numbers[ranks[found]] = continued.map(at => known[at].number)
    }

    for at, swallower in succession.merged_into {
      if swallower is some(found) { merged.push((known[at].number, ranks[found])) }
    }
  }

  var sightings = List<Sighting>(), numbers_used = @numbers_used
  for at, cluster in ranked {
    if kept_numbers[at] is none { numbers_used += 1 }
    sightings.push(Sighting { number: kept_numbers[at] else numbers_used, cluster })
  }

  merges = merged.map(((number, at)) => Merge { number, into: sightings[at].number })
  Report { sightings, merges }
}

pub fn Report.save(self, edit state: State, scan: Int, through: Date) {
  for at, sighting in @sightings {
    key = (scan, at + 1)
    first_seen = state.tracks.get(sighting.number)?.first_seen else through
    state.sightings.insert(key, sighting)
    state.tracks.put(sighting.number, Track { first_seen, last_seen: through, last_sighting: key })
  }

  for Merge { number, into } in @merges {
    if not state.tracks.update(number, track => { track.merged_into = into }) {
      panic("tracks aren't removed")
    }
  }
}
