// Gives each cluster its number, which it keeps from one scan to the next.
import time { Date }
import ./soundness
import ./state { Cluster, Sighting, State, Track }
import ./tracking { Known }

// A cluster that drops out of the reports keeps its number if it's back within this many days.
const remembered_days = 28

// The clusters that a new one could continue, and how many numbers have been given out.
pub type Memory { known: List<Known>, numbers_used: Int }

pub fn Memory.new(state: State, through: Date) -> Memory {
  var known = List<Known>()
  for row in state.tracks.all_by(it => it.last_seen).from(through.day_number() - remembered_days) {
    key = row.value().last_sighting
    Sighting { number, cluster } = state.sightings.get(key) else panic("sightings aren't removed")
    known.push(Known { number, last_scan: key.0, cluster })
  }

  Memory { known, numbers_used: state.tracks.size() }
}

pub data Merge { number: Int, into: Int }

// `sightings` is ranked.
pub data Report { sightings: List<Sighting>, merges: List<Merge> }

pub fn Memory.identify(self, ranked: [Cluster]) -> Report {
  proved require soundness.are_all_apart(ranked)

  succession = tracking.follow(@known, ranked)
  var sightings = List<Sighting>(), numbers_used = @numbers_used
  for at, cluster in ranked {
    kept = succession.continues[at].map(earlier => @known[earlier].number)
    if kept is none { numbers_used += 1 }
    sightings.push(Sighting { number: kept else numbers_used, cluster })
  }

  var merges = List<Merge>()
  for at, swallower in succession.merged_into {
    if swallower is some(found) {
      merges.push(Merge { number: @known[at].number, into: sightings[found].number })
    }
  }

  Report { sightings, merges }
}

pub fn Report.save(self, edit state: State, scan: Int, through: Date) {
  for at, sighting in @sightings {
    key = (scan, at + 1)
    first_seen = state.tracks.get(sighting.number)?.first_seen else through
    state.sightings.insert(key, sighting)
    state.tracks.put(sighting.number, Track { first_seen, last_seen: through, last_sighting: key })
  }

  for Merge { number, into } in @merges {
    if not state.tracks.update(number, track => { track.merged_into = into }) {
      panic("tracks aren't removed")
    }
  }
}
