# Reviews

## 2027-01-09, at 9270b7d

Three new bugs. This review looked where the one below didn't. No code has changed since that one, so its two
bugs are still open.

### Bugs
Each begins on fresh data. Every call is from a new farm, and scans are through 2026-05-01. "6 of 20" means 20
calls, 6 about `caterpillar` and the rest about `blight`.

**1. Other calls from a quiet village hide its outbreak of a pest that nobody has seen before.**
- *Input:* This begins as case 1 of the ticket about quiet villages. Kiptere is at -0.35 and 35.11, and has 0 of 1 on
  2026-03-10. Four neighbors, at longitudes 35.12 to 35.15, each have 6 of 20 that day and 3 of 10 on 2026-04-29.
  On 2026-04-29, 30 farms in Kiptere call about `locust`, and a scan reports them with a score of 41.59. Then post
  60 of 200 for Kiptere that day, as after a radio show, and scan again.
- *Right answer:* the locust cluster, by rule 8. Locusts are 30 of Kiptere's 230 calls, and none of the 121 others
  that anyone made. No season is involved, and README.md's "What it can miss" doesn't have this.
- *What it did:* it reported no cluster, with each of seeds 1 to 5, and cluster 1 was `faded`.
- *A second outbreak does it too.* With 210 of 210 in place of the radio show, only caterpillars are reported. With
  300 of 300, that's so even if the neighbors have 50 times the calls, and so 4,000 earlier ones with no locust.
- *How often:* In 30 made-up countries of 1,000 villages that average four calls, 30 locust farms in a quiet village
  were always found with 100 other calls from it. With 150 they were missed 21 times, with 200 28 times, and with
  300 every time. A radio show of 2,000 calls spread over 40 villages hid none of 20 outbreaks of 50 farms.

**2. At the largest size, a scan with 60 small outbreaks takes about an hour, and can fail for that.**
- *Input:* 100,000 villages are scattered about 3 km apart, as in test/run.py. They make a million calls over the
  16 weeks, shared evenly among 60 problems. Each problem also has 30 farms in one village in the last week. Scan.
- *Right answer:* a report in minutes. README.md says that 100,000 villages and a million calls take 3 to 5 minutes, and
  doesn't say that the time depends on the outbreaks, or that a scan can fail for taking too long.
- *What it did:* I ran it twice. On a mostly idle machine it finished in 55 minutes. On a busier one it had no report
  after 62, when the log said that try 1 had failed: "it used more CPU time than `limits` in its jobs.Options
  allows". I didn't wait for the other four tries.
- *Other inputs finished, but slowly.* These shared four cores with other runs.

  | Villages | Calls | Problems | With an outbreak | Minutes |
  |-|-|-|-|-|
  | 100,000 | 1,000,000 | 60 | 0 | 4.5 |
  | 100,000 | 1,000,000 | 60 | 4 | 7 |
  | 100,000 | 1,000,000 | 1,000 | 200 | 11 |
  | 100,000 | 1,000,000 | 200 | 200 | 36 |
  | 100,000 | 1,000,000 | 100 | 100 | 58 |
  | 20,000 | 200,000 | 60 | 60 | 6 |

**3. When two seasonal problems rise together, the season itself is reported as clusters.**
- *Input:* `v1` to `v8` are at latitude 0.1 and longitudes 34.1, 34.6, and so on to 37.6. `caterpillar` and `aphid`
  are seasonal. On 2026-03-10, `v1` to `v6` each have 60 caterpillar, 40 aphid and 100 blight calls, and `v7` and
  `v8` have 0, 40 and 160. On 2026-04-29, each has those again, and 200 more about caterpillars and 200 about aphids.
- *Right answer:* two rises and no cluster. Each season adds the same cases to every village for each usual call,
  which is just how README.md describes one. Nowhere has it earlier or harder, and none of "What the allowance
  misses" applies. Without the 200 more aphid calls, the program does report no cluster.
- *What it did:* it allowed for both rises, and reported caterpillar clusters at `v7` and `v8`. Each was
  `in_season`, with 200 cases, `expected` 174.97 and a p-value of 0.001.
- *How often:* I made up 12 countries of 1,000 villages that average 40 calls, with caterpillars at 30% in the west
  and 2% in the east. A season of 75 more cases per 100 usual calls gave no false cluster. With a second one like
  it at the same time, 9 of the 12 had some.

### For the owner to decide
README.md or NOTES.md has a rule that leads to each of these. I saw each, and each could hurt a user.
- **An old outbreak 66 km away can hide a new one,** through a pool, though rule 8 speaks only of neighbors.
  At latitude 0.1, `t` (34.1) has 9 of 30 on 2026-03-10, `f` (34.3), `l` (34.49) and `q` (34.69) have 0 of 1, and
  `town` (34.9) has 300 of 1,000. Thirty locust farms at `q` on 2026-04-29 score 41.59. If `t` had 500 on
  2026-03-25, they're no cluster. By chance that hid none of 150 outbreaks, but one scored only 2.92.
- **A pest's second wave is missed, however large.** With bug 1's villages, if Kiptere had 100 locust farms on
  2026-03-25, then 1,000 more on 2026-04-29 are no cluster. It had no calls in between.
- **After an outbreak, a village's ordinary calls are false clusters.** One had 30 of 100 on 2026-03-10, 300 locust
  farms on 2026-03-25, and 6 of 20 on 2026-04-29. Both blight and caterpillars were reported. README.md's list of
  false alarms doesn't have this.
- **Where villages share one position, finding an outbreak depends on their ids.** That happens if a list gives each
  its district's center. With 150 at one spot, each with two earlier blight calls and one recent, two locust farms
  in each of the first 50 by id scored 142.71. In each of the last 50, they were no cluster.

### What else was tried, with nothing found
- Data from four earlier releases, each killed with three scans waiting, and upgraded both directly and one release
  at a time. Reports, numbers, calls, sessions and idempotency keys were all kept. A release that's too old for the
  data refuses to start.
- A file size limit, which gave 507 and lost nothing. Twelve kills among 550 batches from three callers, with scans
  asked for meanwhile, which lost no acknowledged call.
- Misspelled, repeated, null and wrongly typed fields. One idempotency key for two users, after a demotion, and on
  logins. Confirmations at 28 and 29 days. A village that's moved, and villages at the pole.
- Episodes with gaps of 20 to 23 days, in four spellings and posted out of order, against a separate count.
- 20 outbreaks that grew or moved, each scanned for 35 nights. The strongest cluster kept its number in all ten that
  grew, and in five that moved. Each change that I looked into was a split or a change of rank.
- False clusters where nothing had changed, in ten kinds of country. They were in about 1 problem in 100, also with
  repeats, regions, a growing line and a radio show. Where every village had its own mix, that was 2 to 3 in 100,
  and 4 with only five weeks of history. README.md names both causes.

## 2027-01-09, at 509effe

Two bugs, both in the allowance for a season. None was found in `days`.

### Bugs
Both begin on fresh data. `v1` to `v8` are at latitude 0.1 and longitudes 34.1, 34.6, and so on to 37.6, and
`caterpillar` is seasonal. "60 of 100" means 100 calls from new farms, 60 about `caterpillar` and the rest about
`blight`. Each of the eight has 30 of 100 on 2026-03-10, and 60 of 100 on 2026-04-20. Scans are through 2026-05-01.

The program follows README.md's formula in both, and the last ticket says that the allowance "stays as built, with
the limits that README.md gives". But neither is among those limits, and each breaks a rule in NOTES.md.

**1. In a season, a few single calls elsewhere hide an outbreak of 500 farms.**
- *Input:* On 2026-04-29, `v1` to `v4` have 1 of 1, and `v5` to `v8` have 60 of 100. The quiet village `q`, at
  0.11 and 37.6, has 0 of 1 on 2026-03-10, and 500 of 500 on 2026-04-29. Scan.
- *Right answer:* a cluster at `q`, by rule 8. The season is 60 calls in 100 (244 of 404 in the other villages'
  last week), which doesn't explain 500 of 500. Without those four single calls, the program does report it,
  with a score of 53.7.
- *What it did:* it listed the rise as allowed for, and no cluster. The same happens without `q`, if `v8` has
  the further 500 of 500.
- *It happens by chance too.* I made up countries whose squares had four villages and 45 to 70 calls in 16 weeks,
  with caterpillars going from 30% to the share below for the last four weeks. One village then had 500 more
  caterpillar farms on 2026-04-29. Each outbreak that was missed was found once the problem wasn't seasonal.

  | Squares | Season's share | Outbreaks missed |
  |-|-|-|
  | 9 | 60% | 7 of 59 |
  | 51 | 60% | 0 of 60 |
  | 13 | 80% | 37 of 60 |
  | 51 | 80% | 23 of 60 |

  With three times the calls, 13 squares at 80% missed none.

**2. A huge outbreak in one square sets the allowance, and so hides itself and another.**
- *Input:* On 2026-04-29, `v1` to `v3` have 1 of 1, and `v4` to `v8` have 60 of 100. `v9`, at 0.1 and 38.1, has
  6 of 20 on 2026-03-10, and 190 of 200 on 2026-04-29. A scan reports `v9`, with `expected` 179.57. Then post
  5,000 of 5,000 for `v8` on 2026-04-29, and scan again.
- *Right answer:* clusters at `v8` and `v9`. Rule 14 says that a huge outbreak in one square never sets a
  season's allowance, and `v9` is 55 km away with the same calls as before. If `v1` to `v3` have 0 of 1, or no
  calls that day, the program does report both, and `v9` still expects 179.57.
- *What it did:* the second scan had no cluster at all. Nor is `v8` reported if `v9` has no recent calls.

### For the owner to decide
README.md or NOTES.md names each of these. I saw each, and each could hurt a user.
- **A week's list can lose most of a merged cluster** (the open question in NOTES.md). Monday's top cluster had
  `b`, `c` and `d`, and on Tuesday it merged into one of `m`, `a` and `b`. `days=7` then showed neither `c` nor `d`,
  so nobody would plan a visit there. In the made-up countries below, 346 of the 1,947 times that a cluster
  was left out, it had a village that no cluster before it had.
- **More calls with the same mix can make a cluster in a new village,** though SPEC.md and rule 2 say never. Beside
  a town with 0 of 200, a village whose first calls were 1 of 2, 26 days ago, is no cluster. With 15 of 30 more, it is.
- **The same farms ringing more often can make a cluster of another problem.** When 40 caterpillar farms went from
  ringing every four weeks to every week, and blight went from 4 new farms every four weeks to 4 a week, the mix
  of calls was unchanged. Blight became a cluster, with 16 cases in 16 calls.

I also saw these, which earlier tickets chose to keep: 300 farms are missed after one call about that pest 29 days
ago; 30 are missed where there's only one earlier call within 25 km; and a village that went from 0 of 100 to 43 of
100 is hidden by a season elsewhere.

### What else was tried, with nothing found
- The ticket's cases, odd values of `days`, forged and stale cursors, and each role and a stranger on 16 requests.
- 30 made-up countries with drifting outbreaks, repeats and calls posted out of order, each killed just after
  its scans were asked for. In 1,082 scans, a separate model agreed on every village's counts, on `expected` where
  nothing was borrowed or allowed for, on each cluster's history, and on 8,656 paged lists with `days`.
- Odd farms, days and seeds. Scans, withdrawals and one idempotency key from many callers at once. A kill during
  writes, which lost no acknowledged call. Shutting out admins.
- A second server on the same data, which is refused, and data behind a link. With its log cut in half, the server
  starts with what's left, and logs that it removed a torn end.
- `days=28` over 1,000 wide clusters, at 0.03 s a page. Two scans of the largest size, at about 4 minutes each.
  I stopped slow/largest.sh before its third, which has a season.
