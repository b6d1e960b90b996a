# Notes

## Open questions about the spec
- **What is "the same mix of problems"?** Here it's the mix that each village had before, so a
  village is compared with its own past and never with the rest of the country. A village that
  always has caterpillars is then no hot spot, and a rise across the whole country shows as many
  clusters. If a problem's share *has* risen, more calls make that easier to see, as they should.
- **How long is an episode?** Here it lasts until the farm has gone more than 21 days without
  calling about that problem.
- **Should a confirmation change a cluster's rank?** Here it doesn't, and is only shown beside the
  cluster. Officers go where clusters are, so counting their visits would let a cluster feed itself.
- **Who may do what?** The spec names advisers, field officers and coordinators. Here each of those
  can also do what the ones before it can, and an admin makes their accounts.

## Rules that must always hold
1. A farm that calls again and again about one problem counts once in that episode, and no episode
   goes uncounted.
2. More calls from an area, with its usual mix of problems, never make it a cluster.
3. Clusters that are reported together for one pest share no village.
4. A cluster keeps its number as it grows or moves, and no two clusters in a report have one number.
5. The same calls and the same seed give the same clusters.
6. A call that was acknowledged is never lost, and what a finished scan found never changes.
7. Only the advice line's staff can see or post anything, and only as their role allows.
