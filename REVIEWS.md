# Reviews

## 2027-01-09, at 509effe

Two bugs, both in the allowance for a season. None was found in `days`.

### Bugs
Both begin on fresh data. `v1` to `v8` are at latitude 0.1 and longitudes 34.1, 34.6, and so on to 37.6, and
`caterpillar` is seasonal. "60 of 100" means 100 calls from new farms, 60 about `caterpillar` and the rest about
`blight`. Each of the eight has 30 of 100 on 2026-03-10, and 60 of 100 on 2026-04-20. Scans are through 2026-05-01.

The program follows README.md's formula in both, and the last ticket says that the allowance "stays as built, with
the limits that README.md gives". But neither is among those limits, and each breaks a rule in NOTES.md.

**1. In a season, a few single calls elsewhere hide an outbreak of 500 farms.**
- *Input:* On 2026-04-29, `v1` to `v4` have 1 of 1, and `v5` to `v8` have 60 of 100. The quiet village `q`, at
  0.11 and 37.6, has 0 of 1 on 2026-03-10, and 500 of 500 on 2026-04-29. Scan.
- *Right answer:* a cluster at `q`, by rule 8. The season is 60 calls in 100 (244 of 404 in the other villages'
  last week), which doesn't explain 500 of 500. Without those four single calls, the program does report it,
  with a score of 53.7.
- *What it did:* it listed the rise as allowed for, and no cluster. The same happens without `q`, if `v8` has
  the further 500 of 500.
- *It happens by chance too.* I made up countries whose squares had four villages and 45 to 70 calls in 16 weeks,
  with caterpillars going from 30% to the share below for the last four weeks. One village then had 500 more
  caterpillar farms on 2026-04-29. Each outbreak that was missed was found once the problem wasn't seasonal.

  | Squares | Season's share | Outbreaks missed |
  |-|-|-|
  | 9 | 60% | 7 of 59 |
  | 51 | 60% | 0 of 60 |
  | 13 | 80% | 37 of 60 |
  | 51 | 80% | 23 of 60 |

  With three times the calls, 13 squares at 80% missed none.

**2. A huge outbreak in one square sets the allowance, and so hides itself and another.**
- *Input:* On 2026-04-29, `v1` to `v3` have 1 of 1, and `v4` to `v8` have 60 of 100. `v9`, at 0.1 and 38.1, has
  6 of 20 on 2026-03-10, and 190 of 200 on 2026-04-29. A scan reports `v9`, with `expected` 179.57. Then post
  5,000 of 5,000 for `v8` on 2026-04-29, and scan again.
- *Right answer:* clusters at `v8` and `v9`. Rule 14 says that a huge outbreak in one square never sets a
  season's allowance, and `v9` is 55 km away with the same calls as before. If `v1` to `v3` have 0 of 1, or no
  calls that day, the program does report both, and `v9` still expects 179.57.
- *What it did:* the second scan had no cluster at all. Nor is `v8` reported if `v9` has no recent calls.

### For the owner to decide
README.md or NOTES.md names each of these. I saw each, and each could hurt a user.
- **A week's list can lose most of a merged cluster** (the open question in NOTES.md). Monday's top cluster had
  `b`, `c` and `d`, and on Tuesday it merged into one of `m`, `a` and `b`. `days=7` then showed neither `c` nor `d`,
  so nobody would plan a visit there. In the made-up countries below, 346 of the 1,947 times that a cluster
  was left out, it had a village that no cluster before it had.
- **More calls with the same mix can make a cluster in a new village,** though SPEC.md and rule 2 say never. Beside
  a town with 0 of 200, a village whose first calls were 1 of 2, 26 days ago, is no cluster. With 15 of 30 more, it is.
- **The same farms ringing more often can make a cluster of another problem.** When 40 caterpillar farms went from
  ringing every four weeks to every week, and blight went from 4 new farms every four weeks to 4 a week, the mix
  of calls was unchanged. Blight became a cluster, with 16 cases in 16 calls.

I also saw these, which earlier tickets chose to keep: 300 farms are missed after one call about that pest 29 days
ago; 30 are missed where there's only one earlier call within 25 km; and a village that went from 0 of 100 to 43 of
100 is hidden by a season elsewhere.

### What else was tried, with nothing found
- The ticket's cases, odd values of `days`, forged and stale cursors, and each role and a stranger on 16 requests.
- 30 made-up countries with drifting outbreaks, repeats and calls posted out of order, each killed just after
  its scans were asked for. In 1,082 scans, a separate model agreed on every village's counts, on `expected` where
  nothing was borrowed or allowed for, on each cluster's history, and on 8,656 paged lists with `days`.
- Odd farms, days and seeds. Scans, withdrawals and one idempotency key from many callers at once. A kill during
  writes, which lost no acknowledged call. Shutting out admins.
- A second server on the same data, which is refused, and data behind a link. With its log cut in half, the server
  starts with what's left, and logs that it removed a torn end.
- `days=28` over 1,000 wide clusters, at 0.03 s a page. Two scans of the largest size, at about 4 minutes each.
  I stopped slow/largest.sh before its third, which has a season.
