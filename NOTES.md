# Notes

## Rules that must always hold
1. A farm that calls again and again about one problem counts once in that episode, in whichever of
   README.md's ways its number was written, and whenever its calls were stored. No episode goes uncounted.
2. More calls from villages that each keep their own mix never make a rise or a cluster, however few calls
   they had before. The exception is a village whose first call came in the last four weeks. It has no usual
   mix yet, and can be a cluster if it has more of a problem than its neighbors. A mix is that of the calls
   that count, so it can change when the same farms ring much more often.
3. Clusters that are reported together for one pest share no village, in one scan or in a list with `days`.
4. A cluster keeps its number as it grows or moves, and as a season begins or ends. No number is listed
   twice, in one scan or in a list with `days`, on one page or across pages.
5. The same calls and the same seed give the same clusters.
6. A call that was acknowledged is never lost. Nothing changes a finished scan's rises and clusters, or
   which clusters are listed for a given `scan` and `days`.
7. Only the advice line's staff can see or post anything, and only as their role allows. Whoever runs the
   server can shut out any account, and that account can then see and change nothing.
8. An outbreak far beyond anything that a quiet village and its neighbors have seen is reported, whatever
   else that village calls about, if their earlier calls are enough to show it and no season that's allowed
   for explains it. README.md gives the limits of this, under "What it can miss" and "What the allowance
   misses".
9. Where nothing has changed, or nothing but the seasons that are allowed for, about one problem in 100 has
   a false cluster, also when regions have different usual mixes.
10. However many crops a cluster's calls name, the scan reports it, and accounts for all of its cases.
11. A scan never allows for a season without listing that rise. The allowance never lowers the cases that
    are expected of a village, and neither a huge outbreak in one square nor a handful of calls elsewhere
    sets it.

## Other rules that a user would notice

### Calls
- An episode counts on the day, and for the village and crop, of its first call. Of calls on one day,
  that's the one that was posted first.
- Case and outer spaces don't matter in a farm or a crop.
- In a phone number, a dot is a full stop, a dash is whatever Unicode calls one, and an invisible mark is
  any of its format or default-ignorable characters. The first zero may also follow 254, 00254 or 000254.
- A call shows its farm as it was stored. That's +254712345678 for a phone number, unless an older release
  stored it and didn't know that spelling.
- A day can't be in the future or before 2000.
- Later scans leave out a call that has been withdrawn.

### Quiet villages
- **A quiet village borrows the nearest earlier calls within 25 km until it has 30. They count at their own
  share of the problem, or at the village's past share if that's higher.** Earlier calls are those that
  count in the first 12 of a scan's 16 weeks, and a village's past is all of its calls before the cluster's
  weeks. A lender that has more than are needed lends at its share, and cases are rounded up.
- **For a problem that its own earlier calls don't have, it goes on borrowing until it has 5 cases,** or
  twice as many calls as it made about other problems in the last four weeks.
- A quiet village and all that it might borrow from, for any problem, are shuffled as one pool, and other
  quiet villages that might borrow from them join it. What a village borrows from outside its pool counts at no
  less than the problem's share in the earlier calls of the villages that the pool began with.
- A cluster's `earlier_cases` and `earlier_calls` leave out what its villages borrowed.

### Clusters
- A share also goes up when calls about other problems fall off, and that can make a cluster.
- An outbreak slowly becomes part of a village's usual mix, so one that stays level for months fades.
- Clusters of all problems are ranked together. Of villages that are equally far from a center, a circle
  may hold only some.
- When a cluster splits, the part that shares the most villages with it keeps its number. When clusters
  merge, those that lose their numbers end, and say where they went.
- A cluster shows the confirmations for its villages and problem from 28 days before its scan's day to
  28 days after, including those posted since the scan. They never change its rank.

### Requests
- A scan is for today, or for a day from the last scan's on. So to replay past weeks, do it in order,
  and before the first nightly scan.
- A scan that a restart interrupts begins again. Asking for the clusters of a scan that isn't done gets 409,
  and never an empty list.
- The 409 for the rises of a scan from before there were any has the code `not_looked_for`. The latest scan
  gets it too, until there's a new one.
- Scans, calls, confirmations and one cluster's scans are listed with the last to be added first, whatever
  their days.
- `"seasonal": null` gets 400, and so does `days=` with no value.
- An id for a village or a problem is up to 64 lower-case letters, digits, `-` or `_`, and a name, farm
  or crop is up to 200 bytes. There can be 100,000 villages, 1,000 problems and 100 waiting scans.
- A founding admin whose role is set through `/staff`, even to `admin`, is no longer a founding admin.
  One who's disabled and then enabled still is.
