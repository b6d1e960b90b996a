// Which of the earlier clusters each new one continues.
import ./soundness { are_all_apart }
import ./state { Cluster }

// A cluster that shares no village with an earlier one may still be that one, if the edges of their
// circles are this close.
pub const max_move_km = 15.0

// An earlier cluster, as it was in the last scan that reported it.
pub data Known { number: Int, last_scan: Int, cluster: Cluster }

// `continues` has each new cluster's position among the known ones, if it has one. `merged_into`
// has each known cluster's position among the new ones, if it was swallowed by one that isn't its
// own.
pub data Succession { continues: List<Size?>, merged_into: List<Size?> }

// How many of an earlier cluster's villages a new one has, if they're about the same problem.
pub spec fn overlap(earlier: Cluster, cluster: Cluster) -> Int {
  earlier.villages.count(village => has_village(cluster, earlier.problem, village.id))
}

spec fn has_village(cluster: Cluster, problem: Str, id: Str) -> Bool {
  cluster.problem == problem and cluster.villages.any(village => village.id == id)
}

// A cluster has moved only if none of those that were `found` has any of its villages.
pub spec fn may_continue(earlier: Cluster, cluster: Cluster, found: [Cluster]) -> Bool {
  gap_km = cluster.center.km_to(earlier.center) - cluster.radius_km - earlier.radius_km
  has_moved = gap_km <= 15.0 and found.all(other => overlap(earlier, other) == 0)
  cluster.problem == earlier.problem and (overlap(earlier, cluster) > 0 or has_moved)
}

// Whether one pair has at least as good a right to be the same cluster as another. An overlap comes
// before mere nearness, then a later scan before an older one, and then the larger overlap.
pub spec fn has_precedence(
  earlier: Known,
  cluster: Cluster,
  other_earlier: Known,
  other: Cluster,
) -> Bool {
  (shared, other_shared) =
    (overlap(earlier.cluster, cluster), overlap(other_earlier.cluster, other))
  if (shared > 0) != (other_shared > 0) { return shared > 0 }
  if earlier.last_scan != other_earlier.last_scan {
    return earlier.last_scan > other_earlier.last_scan
  }

  shared >= other_shared
}

// `found` is ranked.
pub fn follow(known: [Known], found: [Cluster]) -> Succession {
  proved require are_all_apart(found)
  claim result.continues.size == found.size and result.merged_into.size == known.size

  // A cluster continues only one that it may, and no two continue the same one.
  claim every at, continued in result.continues {
    if continued is some(earlier) {
      earlier < known.size
        and may_continue(known[earlier].cluster, found[at], found)
        and every other in 0..found.size { other == at or result.continues[other] != continued }
    }
  }

  // Two that may be the same are parted only if one is in a pair with at least as good a right.
  claim every earlier in 0..known.size {
    every at in 0..found.size {
      if may_continue(known[earlier].cluster, found[at], found) {
        any taker in 0..found.size {
          result.continues[taker] is some(taken)
            and taken < known.size
            and (taker == at or taken == earlier)
            and has_precedence(known[taken], found[taker], known[earlier], found[at])
        }
      }
    }
  }

  // One has merged exactly when it isn't continued and a new one overlaps it.
  claim every earlier, swallower in result.merged_into {
    if swallower is some(at) {
      at < found.size
        and overlap(known[earlier].cluster, found[at]) > 0
        and not result.continues.has(some(earlier))
    } else {
      result.continues.has(some(earlier))
        or found.all(cluster => overlap(known[earlier].cluster, cluster) == 0)
    }
  }

  // A cluster goes to one that it overlaps before one that's merely near. One that was just
  // reported has a better right than one that had faded.
  ranked = ranked_links(known, found)
  continues = pair_off(ranked, found.size)
  Succession { continues, merged_into: mergers(ranked, continues, known.size) }
}

fn ranked_links(known: [Known], found: [Cluster]) -> List<Link> {
  proved require are_all_apart(found)
  claim are_links(result, known, found)
  claim every later in 0..result.size {
    every earlier in 0..=later {
      (a, b) = (result[earlier], result[later])
      has_precedence(known[a.known], found[a.found], known[b.known], found[b.found])
    }
  }

  // A distance's bits sort as it does, and a proof needn't show that they aren't NaN.
  links(known, found).sorted_by(link => {
    Known { number, last_scan, .. } = known[link.known]
    (link.shared == 0, -last_scan, -link.shared, link.km.bits(), number, link.found)
  })
}

// Gives each known cluster that isn't continued to the first new one that overlaps it.
fn mergers(ranked: [Link], continues: [Size?], known_count: Size) -> List<Size?> {
  claim result.size == known_count
  claim every earlier, swallower in result {
    if swallower is some(at) {
      not continues.has(some(earlier))
        and ranked.any(link => link.known == earlier and link.found == at and link.shared > 0)
    }
  }

  claim every link in ranked {
    link.shared == 0
      or continues.has(some(link.known))
      or (link.known < known_count and result[link.known] is not none)
  }

  continued = Set.of(continues.filter_map(at => at))
  var merged_into = List<Size?>.filled(known_count, none)
  for link in ranked {
    if link.shared > 0 and not continued.has(link.known) and merged_into[link.known] is none {
      merged_into[link.known] = link.found
    }
  }

  merged_into
}

// A known cluster and a new one that could be the same. `km` is between their centers.
data Link { known: Size, found: Size, shared: Size, km: F64 }

// Whether `links` has just the pairs that may be the same.
spec fn are_links(links: [Link], known: [Known], found: [Cluster]) -> Bool {
  links.all(link => is_link(link, known, found)) and every earlier in 0..known.size {
    every at in 0..found.size { is_covered(links, known, found, earlier, at) }
  }
}

spec fn is_link(link: Link, known: [Known], found: [Cluster]) -> Bool {
  link.known < known.size
    and link.found < found.size
    and may_continue(known[link.known].cluster, found[link.found], found)
    and link.shared == overlap(known[link.known].cluster, found[link.found])
}

spec fn is_covered(links: [Link], known: [Known], found: [Cluster], earlier: Int, at: Int) -> Bool {
  require 0 <= earlier < known.size, 0 <= at < found.size

  not may_continue(known[earlier].cluster, found[at], found)
    or links.any(link => link.known == earlier and link.found == at)
}

fn links(known: [Known], found: [Cluster]) -> List<Link> {
  proved require are_all_apart(found)
  claim are_links(result, known, found)

  holders = holders_of(found)
  var pairs = List<Link>()
  for known_at, Known { cluster: earlier, .. } in known {
    shared = shared_with(earlier, holders, found)
    has_left = shared.all(count => count == 0)
    for at, cluster in found {
      invariant pairs.all(link => is_link(link, known, found))
      invariant every k in 0..known_at {
        every f in 0..found.size { is_covered(pairs, known, found, k, f) }
      }

      invariant every f in 0..at { is_covered(pairs, known, found, known_at, f) }

      if cluster.problem != earlier.problem { continue }
      km = cluster.center.km_to(earlier.center)
      is_near = km - cluster.radius_km - earlier.radius_km <= max_move_km
      if shared[at] > 0 or (has_left and is_near) {
        pairs.push(Link { known: known_at, found: at, shared: shared[at], km })
      }
    }
  }

  pairs
}

// The position of the new cluster that has each problem and village.
type Holders = Map<(Text, Text), Size>

spec fn are_holders(holders: Holders, found: [Cluster]) -> Bool {
  every (problem, id), at in holders { at < found.size and has_village(found[at], problem, id) }
    and every at, cluster in found {
      every village in cluster.villages { holders.get((cluster.problem, village.id)) == at }
    }
}

fn holders_of(found: [Cluster]) -> Holders {
  proved require are_all_apart(found)
  claim are_holders(result, found)

  var holders = Holders()
  for at, cluster in found {
    for done, village in cluster.villages {
      invariant every (problem, id), holder in holders {
        holder <= at and has_village(found[holder], problem, id)
      }

      invariant every earlier in 0..at {
        every each in found[earlier].villages {
          holders.get((found[earlier].problem, each.id)) == earlier
        }
      }

      invariant every each in cluster.villages[..done] {
        holders.get((cluster.problem, each.id)) == at
      }

      holders[(cluster.problem, village.id)] = at
    }
  }

  holders
}

// Returns how many of an earlier cluster's villages each new one has.
fn shared_with(earlier: Cluster, holders: Holders, found: [Cluster]) -> List<Size> {
  proved require are_holders(holders, found)
  claim result.size == found.size
  claim every at, cluster in found { result[at] == overlap(earlier, cluster) }

  var shared = List<Size>.filled(found.size, 0)
  for done, village in earlier.villages {
    invariant every at, cluster in found {
      shared[at]
        == earlier.villages[..done].count(each => has_village(cluster, earlier.problem, each.id))
    }

    if holders.get((earlier.problem, village.id)) is some(at) { shared[at] += 1 }
  }

  shared
}

// Takes each link in turn, unless one of its ends is already taken.
fn pair_off(ranked: [Link], found_count: Size) -> List<Size?> {
  require ranked.all(link => link.found < found_count)
  claim result.size == found_count

  // No two clusters continue the same one.
  claim every a in 0..found_count {
    every b in 0..found_count { a == b or result[a] is none or result[a] != result[b] }
  }

  // A cluster continues only one that it's linked to.
  claim every at in 0..found_count {
    if result[at] is some(known) { ranked.any(link => link.found == at and link.known == known) }
  }

  // A link is passed over only for one before it that has the same end. So a cluster is new only if
  // all that it's linked to have gone to others.
  claim every at in 0..ranked.size { is_settled(ranked, result, at) }

  var continues = List<Size?>.filled(found_count, none), taken = Set<Size>()
  for done, link in ranked {
    invariant every known in taken { continues.has(some(known)) }

    // A pair is never undone, so a link that has been taken or passed over stays so.
    invariant every at in 0..done { is_settled(ranked, continues, at) }
    invariant every found, continued in continues {
      if continued is some(known) {
        ranked[..done].any(earlier => earlier.found == found and earlier.known == known)
      }
    }

    if continues[link.found] is none and not taken.has(link.known) {
      continues[link.found] = link.known
      taken.add(link.known)
    }
  }

  continues
}

// Whether the link at `at` was taken, or else one before it that has an end in common.
spec fn is_settled(ranked: [Link], continues: [Size?], at: Int) -> Bool {
  require 0 <= at < ranked.size

  any first in 0..=at {
    taken = ranked[first]
    taken.found < continues.size
      and continues[taken.found] == taken.known
      and (taken.found == ranked[at].found or taken.known == ranked[at].known)
  }
}
