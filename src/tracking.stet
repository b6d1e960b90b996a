// Which of the earlier clusters each new one continues.
import ./state { Cluster }

// A cluster that shares no village with an earlier one may still be that one, if the edges of their
// circles are this close.
pub const max_move_km = 15.0

// An earlier cluster, as it was in the last scan that reported it.
pub data Known { number: Int, last_scan: Int, cluster: Cluster }

// `continues` has each new cluster's position among the known ones, if it has one. `merged_into`
// has each known cluster's position among the new ones, if it was swallowed by one that isn't its
// own.
pub data Succession { continues: List<Size?>, merged_into: List<Size?> }

// `found` is ranked, and those of one problem share no village.
pub fn follow(known: [Known], found: [Cluster]) -> Succession {
  // A cluster goes to one that it overlaps before one that's merely near. One that was just
  // reported has a better right than one that had faded.
  ranked = links(known, found).sorted_by(link => {
    Known { number, last_scan, .. } = known[link.known]
    (link.shared == 0, -last_scan, -link.shared, link.km, number, link.found)
  })

  continues = pair_off(ranked, found.size)
  continued = Set.of(continues.filter_map(at => at))
  var merged_into = List<Size?>.filled(known.size, none)
  for link in ranked {
    if link.shared > 0 and not continued.has(link.known) and merged_into[link.known] is none {
      merged_into[link.known] = link.found
    }
  }

  Succession { continues, merged_into }
}

// A known cluster and a new one that could be the same. `km` is between their centers.
data Link { known: Size, found: Size, shared: Int, km: F64 }

fn links(known: [Known], found: [Cluster]) -> List<Link> {
  holders = holders_of(found)
  var result = List<Link>()
  for known_at, Known { cluster: earlier, .. } in known {
    shared = shared_with(earlier, holders, found.size)
    for at, cluster in found {
      if cluster.problem != earlier.problem { continue }
      km = cluster.center.km_to(earlier.center)
      if shared[at] > 0 or km - cluster.radius_km - earlier.radius_km <= max_move_km {
        result.push(Link { known: known_at, found: at, shared: shared[at], km })
      }
    }
  }

  result
}

// The position of the new cluster that has each problem and village.
type Holders = Map<(Text, Text), Size>

fn holders_of(found: [Cluster]) -> Holders {
  var holders = Holders()
  for at, cluster in found {
    for village in cluster.villages { holders[(cluster.problem, village.id)] = at }
  }

  holders
}

// Returns how many of an earlier cluster's villages each new one has.
fn shared_with(earlier: Cluster, holders: Holders, found_count: Size) -> List<Int> {
  var shared = List.filled(found_count, 0)
  for village in earlier.villages {
    if holders.get((earlier.problem, village.id)) is some(at) { shared[at] += 1 }
  }

  shared
}

// Takes each link in turn, unless one of its ends is already taken.
fn pair_off(ranked: [Link], found_count: Size) -> List<Size?> {
  require ranked.all(link => link.found < found_count)
  claim result.size == found_count

  // No two clusters continue the same one.
  claim every a in 0..found_count {
    every b in 0..found_count { a == b or result[a] is none or result[a] != result[b] }
  }

  // A cluster continues only one that it's linked to.
  claim every at in 0..found_count {
    if result[at] is some(known) { ranked.any(link => link.found == at and link.known == known) }
  }

  // A cluster is new only if all that it's linked to have gone to others.
  claim every link in ranked {
    result[link.found] is not none or result.has(some(link.known))
  }

  var continues = List<Size?>.filled(found_count, none), taken = Set<Size>()
  for done, link in ranked {
    invariant every known in taken { continues.has(some(known)) }
    invariant every earlier in ranked[..done] {
      continues[earlier.found] is not none or taken.has(earlier.known)
    }

    if continues[link.found] is none and not taken.has(link.known) {
      continues[link.found] = link.known
      taken.add(link.known)
    }
  }

  continues
}
