#!/usr/bin/env python3
"""Runs the built server on a large made-up country, and checks that it finds the outbreaks and nothing else.

It also kills the server, adds a season, and stops the server during a scan. The arguments, which
slow/largest.sh gives, are the numbers of villages, calls and problems.
"""
import datetime
import random
import sys
import time

from made_up import by_id, call, nearest, scatter, side_for, villages_in
from server import post_calls, put_problems, put_villages, report, running, scan, send

VILLAGES, CALLS, PROBLEMS = map(int, sys.argv[1:]) if sys.argv[1:] else (3_000, 40_000, 20)
LAST_DAY = datetime.date(2024, 5, 1)

rng = random.Random(1)

side = side_for(VILLAGES)
places = scatter(rng, VILLAGES, side, south=-side / 2)
busyness = [rng.lognormvariate(0, 1) for _ in places]
problems = ["armyworm"] + [f"problem-{n}" for n in range(1, PROBLEMS)]
calls = []


def around(latitude, count):
    return nearest(places, (latitude, 34 + side / 2), count)


def usual_problem(village):
    """Armyworm is always common in the north."""
    share = 0.4 if places[village][0] > 0 else 0.1
    return "armyworm" if rng.random() < share else rng.choice(problems[1:])


def add_call(village, problem, days, farm=None):
    day = LAST_DAY - datetime.timedelta(rng.randrange(days))
    calls.append(call(f"v{village}", problem, day, farm or f"07{len(calls):08}"))


for village in rng.choices(range(VILLAGES), busyness, k=CALLS):
    add_call(village, usual_problem(village), 112)

# A radio show in the north brings many calls with the usual mix, and one farm calls all week.
for village in rng.choices(around(side / 4, 40), k=2_000):
    add_call(village, usual_problem(village), 7)
for _ in range(200):
    add_call(0, "problem-1", 7, farm="worried")

outbreaks = {"armyworm": around(-side / 4, 12), "problem-2": around(-side / 8, 6)}
for problem, villages in outbreaks.items():
    for village in rng.choices(villages, k=50):
        add_call(village, problem, 14)


def timed_scan():
    began, reply_times = time.time(), [0]

    def time_a_reply():
        asked = time.time()
        send("GET", "/scans?limit=1")
        reply_times.append(time.time() - asked)
        time.sleep(0.05)

    number = scan(LAST_DAY, seed=7, meanwhile=time_a_reply)
    print(f"a scan took {time.time() - began:.1f} s, and the slowest reply meanwhile {max(reply_times):.2f} s")
    return report(number)


def check(scanned):
    assert scanned["scan"]["calls"] == len(calls) and scanned["scan"]["episodes"] == len(calls) - 199
    clusters = scanned["items"]
    print([(it["id"], it["problem"], it["cases"], it["expected"], it["p_value"]) for it in clusters])
    strongest = [next(it for it in clusters if it["problem"] == problem) for problem in outbreaks]
    for cluster in strongest:
        found, planted = villages_in([cluster]), set(outbreaks[cluster["problem"]])
        assert len(found & planted) >= len(planted) * 0.75 and len(found) <= len(planted) * 2, cluster

    # By chance, about one problem in 100 has a false cluster.
    assert all(it["problem"] not in ("armyworm", "problem-1") for it in clusters if it not in strongest)
    assert len(clusters) <= 3 + PROBLEMS // 50


with running():
    put_problems(problems)
    put_villages(by_id(places))
    post_calls(calls)
    first = timed_scan()
    check(first)
    assert {it["problem"] for it in first["items"][:2]} == set(outbreaks)
    assert first["scan"]["rises"] == 0

    # The largest batch there can be is accepted. It's too old to be scanned.
    longest = {**calls[0], "farm": "é" * 100, "crop": "é" * 100, "day": "2020-01-01"}
    assert send("POST", "/calls/batch", {"calls": [longest] * 1000})["recorded"] == 1000

# After a kill the session and the report are still there, and the same seed finds it again.
with running(logs_in=False) as server:
    assert report(first["scan"]["id"]) == first
    second = timed_scan()
    assert [{**it, "scan": 0} for it in second["items"]] == [{**it, "scan": 0} for it in first["items"]]

    # The rains bring two more armyworm calls for every five usual ones, and the outbreaks still stand out.
    posted = len(calls)
    for village in rng.choices(range(VILLAGES), busyness, k=CALLS // 20):
        add_call(village, "armyworm", 14)
    post_calls(calls[posted:])
    put_problems(["armyworm"], seasonal=True)
    third = timed_scan()
    check(third)
    assert [(it["problem"], it["allowed_for"]) for it in send("GET", "/rises")["items"]] == [("armyworm", True)]
    assert all(it["in_season"] == (it["problem"] == "armyworm") for it in third["items"])

    # A stop doesn't wait for a scan.
    send("POST", "/scans", {"through": str(LAST_DAY)})
    server.terminate()
    assert server.wait(60) == 0
