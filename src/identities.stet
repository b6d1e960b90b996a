// Gives each cluster its number, which it keeps from one scan to the next.
import time { Date }
import ./soundness { are_all_apart, is_warranted }
import ./state { Cluster, Sighting, State, Track }
import ./tracking { has_precedence, may_continue, overlap, Known }

// A cluster that drops out of the reports keeps its number if it's back within this many days.
const remembered_days = 28

// The clusters that a new one could continue, and the highest number that has been given out.
pub type Memory { known: List<Known>, last_number: Int }
  claim @known.all_distinct(earlier => earlier.number)
  claim every earlier in @known { earlier.number <= @last_number }

spec fn is_remembered(track: Track, through: Date) -> Bool {
  track.merged_into is none and through.day_number() - track.last_seen.day_number() <= 28
}

// Whether `earlier` is a remembered cluster, as its last scan found it.
spec fn is_recalled(earlier: Known, state: State, through: Date) -> Bool {
  state.tracks.row(earlier.number) is some(track)
    and is_remembered(track, through)
    and earlier.last_scan == track.last_sighting.0
    and state.sightings.row(track.last_sighting) is some(sighting)
    and identical(earlier.cluster, sighting.cluster)
}

pub fn Memory.new(state: State, through: Date) -> Memory {
  // It has just the clusters of the last 28 days that haven't merged.
  claim every earlier in result.known { is_recalled(earlier, state, through) }
  claim every number: Int {
    if state.tracks.row(number) is some(track) and is_remembered(track, through) {
      result.known.any(earlier => earlier.number == number)
    }
  }

  // So a higher number is one that no cluster has ever had.
  claim every number: Int {
    state.tracks.row(number) is none or number <= result.last_number
  }

  first_day = through.day_number() - remembered_days
  tracks = state.tracks.all_by(it => it.last_seen).from(first_day).to_map()
  known = tracks.map((number, track) => {
    sighting = state.sightings.get(track.last_sighting) else panic("sightings aren't removed")
    Known { number, last_scan: track.last_sighting.0, cluster: sighting.cluster }
  })

  Memory { known, last_number: last_number(state) }
}

fn last_number(state: State) -> Int {
  claim every number: Int { state.tracks.row(number) is none or number <= result }

  state.tracks.all().keys().last() else 0
}

pub data Merge { number: Int, into: Int }

// `sightings` is ranked.
pub type Report { sightings: List<Sighting>, merges: List<Merge> }
  // It has no number twice, and none that has merged.
  claim @sightings.all_distinct(sighting => sighting.number)
  claim every merge in @merges { @sightings.all(sighting => sighting.number != merge.number) }
  claim every sighting in @sightings { is_warranted(sighting.cluster) }

spec fn Report.has(self, number: Int) -> Bool {
  @sightings.any(sighting => sighting.number == number)
}

pub fn Memory.identify(self, ranked: [Cluster]) -> Report {
  proved require are_all_apart(ranked) and ranked.all(cluster => is_warranted(cluster))

  // The report has the same clusters in the same order.
  claim result.sightings.size == ranked.size
  claim every at, sighting in result.sightings { identical(sighting.cluster, ranked[at]) }

  // A cluster has a new number, or that of an earlier one that it may continue.
  claim every sighting in result.sightings {
    sighting.number > @last_number or any earlier in @known {
      earlier.number == sighting.number and may_continue(earlier.cluster, sighting.cluster, ranked)
    }
  }

  // A cluster misses a number that it could have kept only for a pair with as good a right. So it
  // has a new one only if others have the numbers of all that it may continue.
  claim every earlier in @known {
    every sighting in result.sightings {
      if may_continue(earlier.cluster, sighting.cluster, ranked) {
        any taker in result.sightings {
          any taken in @known {
            taker.number == taken.number
              and (taker.number == sighting.number or taken.number == earlier.number)
              and has_precedence(taken, taker.cluster, earlier, sighting.cluster)
          }
        }
      }
    }
  }

  // Two clusters that overlap each other and no others have the same number, whatever is nearby.
  claim every at in 0..ranked.size {
    every earlier in 0..@known.size {
      if overlap_only_each_other(@known, earlier, ranked, at) {
        result.sightings[at].number == @known[earlier].number
      }
    }
  }

  // While any of a cluster's villages is in the report, its number goes to no other place.
  claim every earlier in @known {
    every sighting in result.sightings {
      if sighting.number == earlier.number and overlap(earlier.cluster, sighting.cluster) == 0 {
        ranked.all(cluster => overlap(earlier.cluster, cluster) == 0)
      }
    }
  }

  // One that's overlapped doesn't just vanish, and one that has merged isn't in the report.
  claim every earlier in @known {
    if ranked.any(cluster => overlap(earlier.cluster, cluster) > 0) {
      result.has(earlier.number) or result.merges.any(merge => merge.number == earlier.number)
    }
  }

  claim every merge in result.merges {
    not result.has(merge.number) and is_true_merge(merge, @known, result.sightings)
  }

  succession = tracking.follow(@known, ranked)
  var sightings = List<Sighting>(), last = @last_number
  for done, cluster in ranked {
    invariant sightings.size == done and last >= @last_number
    invariant sightings.all_distinct(sighting => sighting.number)
    invariant every at, sighting in sightings {
      identical(sighting.cluster, ranked[at])
        and if succession.continues[at] is some(earlier) {
          sighting.number == @known[earlier].number
        } else {
          @last_number < sighting.number <= last
        }
    }

    kept = succession.continues[done].map(earlier => @known[earlier].number)
    if kept is none { last += 1 }
    sightings.push(Sighting { number: kept else last, cluster })
  }

  var merges = List<Merge>()
  for at, swallower in succession.merged_into {
    invariant every earlier in 0..at {
      succession.merged_into[earlier] is none
        or merges.any(merge => merge.number == @known[earlier].number)
    }

    invariant every merge in merges {
      sightings.all(sighting => sighting.number != merge.number)
        and is_true_merge(merge, @known, sightings)
    }

    if swallower is some(found) {
      merges.push(Merge { number: @known[at].number, into: sightings[found].number })
    }
  }

  Report { sightings, merges }
}

spec fn overlap_only_each_other(known: [Known], earlier: Int, found: [Cluster], at: Int) -> Bool {
  require 0 <= earlier < known.size, 0 <= at < found.size

  every other, cluster in found {
    (overlap(known[earlier].cluster, cluster) > 0) == (other == at)
  } and every other, each in known { (overlap(each.cluster, found[at]) > 0) == (other == earlier) }
}

spec fn is_true_merge(merge: Merge, known: [Known], sightings: [Sighting]) -> Bool {
  any earlier in known {
    earlier.number == merge.number and any sighting in sightings {
      sighting.number == merge.into and overlap(earlier.cluster, sighting.cluster) > 0
    }
  }
}

pub fn Report.save(self, edit state: State, scan: Int, through: Date) {
  // Each cluster is saved under its rank, and is what the next scan will remember by its number.
  claim every at, sighting in @sightings { is_saved(state, sighting, (scan, at + 1), through) }

  // No other is saved or changed.
  claim every key: (Int, Int) {
    identical(state.sightings.row(key), (old state).sightings.row(key))
      or (key.0 == scan and 1 <= key.1 <= @sightings.size)
  }

  claim every merge in @merges { state.tracks.row(merge.number)?.merged_into is not none }

  for at, sighting in @sightings {
    invariant every done, earlier in @sightings[..at] {
      is_saved(state, earlier, (scan, done + 1), through)
    }

    invariant every key: (Int, Int) {
      identical(state.sightings.row(key), (old state).sightings.row(key))
        or (key.0 == scan and 1 <= key.1 <= at)
    }

    key = (scan, at + 1)
    first_seen = state.tracks.get(sighting.number)?.first_seen else through
    state.sightings.insert(key, sighting)
    state.tracks.put(sighting.number, Track { first_seen, last_seen: through, last_sighting: key })
  }

  for done, Merge { number, into } in @merges {
    invariant every at, sighting in @sightings {
      is_saved(state, sighting, (scan, at + 1), through)
    }

    invariant every merge in @merges[..done] {
      state.tracks.row(merge.number)?.merged_into is not none
    }

    if not state.tracks.update(number, track => { track.merged_into = into }) {
      panic("tracks aren't removed")
    }
  }
}

spec fn is_saved(state: State, sighting: Sighting, key: (Int, Int), through: Date) -> Bool {
  identical(state.sightings.row(key), some(sighting))
    and state.tracks.row(sighting.number) is some(track)
    and track.last_sighting == key
    and track.last_seen == through
    and track.merged_into is none
}
