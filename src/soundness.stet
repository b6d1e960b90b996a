// What's proved of the clusters that a scan reports, in terms of what a coordinator sees.
//
// Claims, here and in every other module, spell out numbers such as 9, 2.7, 21 and 50 where the
// code has constants. That's on purpose. A claim that used the code's constant would still be
// proved after a slip in it. So to change a rule, change the constant, its claims and README.md.
import ./census { Census }
import ./state { Cluster, Rise, VillageCount }

// Each village's figures are those of its stored calls that count.
pub spec fn has_true_counts(cluster: Cluster, census: Census) -> Bool {
  every village in cluster.villages {
    is_true_count(village, cluster.problem, cluster.weeks, census)
  }
}

spec fn is_true_count(village: VillageCount, problem: Str, weeks: Int, census: Census) -> Bool {
  village.cases == census.cases_from(village.id, problem, weeks)
    and village.calls == census.calls_from(village.id, weeks)
    and village.cases + village.earlier_cases == census.cases_from(village.id, problem, 16)
    and village.calls + village.earlier_calls == census.calls_from(village.id, 16)
}

// What a coordinator can rely on in any cluster, from its own figures.
pub spec fn is_warranted(cluster: Cluster) -> Bool {
  cases = cluster.villages.sum(village => village.cases)
  1 <= cluster.weeks <= 4
    and cluster.villages.size <= 50
    and cluster.crops.size <= 20
    and cluster.villages.all_distinct(village => village.id)
    and cluster.villages.any(village => shows_share_up(village))
    and cases >= 3
    and (cases > 1_000_000_000 or cluster.expected < F64(cases))
    and cluster.score > 2.7
    and cluster.matches <= 9
}

// A village that had no calls before the cluster's weeks has no usual mix, so any case counts.
pub spec fn shows_share_up(village: VillageCount) -> Bool {
  if village.earlier_calls == 0 { return village.cases > 0 }
  village.cases * village.earlier_calls > village.earlier_cases * village.calls
}

pub spec fn are_apart(a: Cluster, b: Cluster) -> Bool {
  a.problem != b.problem or every one in a.villages {
    every other in b.villages { one.id != other.id }
  }
}

// No two clusters of one problem share a village.
pub spec fn are_all_apart(clusters: [Cluster]) -> Bool {
  every later in 0..clusters.size {
    every earlier in 0..later { are_apart(clusters[earlier], clusters[later]) }
  }
}

// The lowest p-value comes first, and then the highest score.
pub spec fn is_ranked(clusters: [Cluster]) -> Bool {
  every at in 1..clusters.size {
    (higher, lower) = (clusters[at - 1], clusters[at])
    higher.matches < lower.matches
      or (higher.matches == lower.matches and higher.score >= lower.score)
  }
}

// Whether a rise of `problem` is listed as allowed for.
pub spec fn is_allowed_for(problem: Str, rises: [Rise]) -> Bool {
  any rise in rises { rise.problem == problem and rise.allowed_for }
}

// A rise is in most of enough squares, and is allowed for just if its problem is seasonal. By the
// stored calls that count, the problem's share is up in some village.
pub spec fn is_true_rise(rise: Rise, census: Census) -> Bool {
  rise.squares >= 8
    and 3 * rise.risen >= 2 * rise.squares
    and rise.allowed_for == census.seasonal.has(rise.problem)
    and any id in census.villages {
      census.cases_from(id, rise.problem, rise.weeks) * census.calls_from(id, 16)
        > census.cases_from(id, rise.problem, 16) * census.calls_from(id, rise.weeks)
    }
}
