# Notes

## Open questions about the spec
None.

## Rules that must always hold
1. A farm that calls again and again about one problem counts once in that episode, in whichever of
   README.md's ways its number was written, and whenever its calls were stored. No episode goes uncounted.
2. More calls from villages that each keep their own mix never make a rise or a cluster, however few calls
   they had before. The mix is that of the calls that count. When the same farms ring much more often, a
   common problem loses more calls as repeats than a rare one, and the rare one can become a cluster.
3. Clusters that are reported together for one pest share no village, in one scan or in a list with `days`.
4. A cluster keeps its number as it grows or moves, and as a season begins or ends. No two clusters in a
   report have one number.
5. The same calls and the same seed give the same clusters.
6. A call that was acknowledged is never lost, and a finished scan's rises and clusters never change.
7. Only the advice line's staff can see or post anything, and only as their role allows.
8. An outbreak far beyond anything that a quiet village and its neighbors have seen is reported, whatever
   else that village calls about, if their earlier calls are enough to show it and no season that's allowed
   for explains it.
9. Where nothing has changed, or nothing but the seasons that are allowed for, about one problem in 100 has
   a false cluster, also when regions have different usual mixes.
10. Whoever runs the server can shut out any account, and that account can then see and change nothing.
11. However many crops a cluster's calls name, the scan reports it, and accounts for all of its cases.
12. A scan never allows for a season without listing that rise. A problem that isn't allowed for has the
    clusters and figures that it would have if there were no seasons, apart from ranks and numbers.
13. Allowing for a season never lowers the cases that are expected of a village.
14. Neither a huge outbreak in one square nor a handful of calls elsewhere sets a season's allowance.
15. A list with `days` begins with all of the chosen scan's own clusters, as they're shown without `days`.
16. It has no cluster twice, on one page or across pages.
17. Later scans never change which clusters are listed for a given `scan` and `days`.

## Other rules that a user would notice
- **A village with fewer than 10 earlier calls is quiet, and borrows the nearest earlier calls within
  25 km until it has 30. They count at their own share of the problem, or at the village's past share
  if that's higher.** Earlier calls are those that count in the first 12 of a scan's 16 weeks, and a
  village's past is all of its calls before the cluster's weeks. A lender that has more than are needed
  lends at its share, and cases are rounded up.
- **For a problem that its own earlier calls don't have, it goes on borrowing until it has 5 cases,** or
  twice as many calls as it made about other problems in the last four weeks.
- A quiet village and all that it might borrow from, for any problem, are shuffled as one pool, and other
  quiet villages that might borrow from them join it. What a village borrows from outside its pool counts at no
  less than the problem's share in the earlier calls of the villages that the pool began with.
- Any other village is compared only with its own past. So one that always has caterpillars is no hot
  spot, and a rise across the whole country shows as many clusters, unless it's allowed for.
- A cluster's `expected` includes what its villages borrowed. Its `earlier_cases` and `earlier_calls`
  are only their own.
- A share also rises when calls about other problems fall off, and that can make a cluster.
- An outbreak slowly becomes part of a village's usual mix, so one that stays level for months fades.
- A problem's rise is allowed for if the problem is `seasonal` as the scan begins to run, and not as it's
  asked for. `"seasonal": null` gets 400.
- Asking for the rises of a scan from before there were any gets 409, with the code `not_looked_for`. That
  includes the latest scan, until there's a new one.
- An episode lasts until the farm has gone more than 21 days without calling about that problem.
- An episode counts on the day, and for the village and crop, of its first call. Of calls on one day,
  that's the one that was posted first.
- Case and outer spaces don't matter in a farm or a crop.
- In a phone number, a dot is a full stop, a dash is whatever Unicode calls one, and an invisible mark is
  any of its format or default-ignorable characters. The first zero may also follow 254, 00254 or 000254.
- A call shows its farm as it was stored. That's +254712345678 for a phone number, unless an older release
  stored it and didn't know that spelling.
- A day can't be in the future or before 2000.
- Calls and confirmations can't be edited. Whoever posted one, or a coordinator, can withdraw it, and
  later scans leave it out. Villages and problems can be corrected, but not removed.
- Clusters of all problems are ranked together, by p-value and then by score. Of villages that are
  equally far from a center, a circle may hold only some.
- When a cluster splits, the part that shares the most villages with it keeps its number. When clusters
  merge, the one that shares the most keeps its number, and the others end and say where they went. Of
  those that it overlaps, a cluster from a later scan comes before one that had faded.
- A confirmation never changes a cluster's rank.
- A cluster shows the confirmations for its villages and problem from 28 days before its scan's day to
  28 days after, including those posted since the scan.
- A scan is for today, or for a day from the last scan's on. So to replay past weeks, do it in order,
  and before the first nightly scan.
- A scan that fails five times is marked as failed, and changes no cluster. One that a restart
  interrupts begins again. Asking for the clusters of a scan that isn't done gets 409, and never an
  empty list.
- With `days` and no `scan`, the later pages stay with the first page's scan, even if a newer one has
  finished since. `days=` with no value gets 400.
- An id for a village or a problem is up to 64 lower-case letters, digits, `-` or `_`, and a name, farm
  or crop is up to 200 bytes. There can be 100,000 villages, 1,000 problems and 100 waiting scans.
- A founding admin whose role is set through `/staff`, even to `admin`, is no longer a founding admin.
  One who's disabled and then enabled still is.
