#!/usr/bin/env python3
"""Runs the built server on a made-up season, and checks that it finds the outbreaks and nothing else.

The program's path is in PROGRAM, and a free port in PORT. The arguments, which slow/largest.sh gives,
are the numbers of villages, calls and problems.
"""
import datetime
import math
import random
import sys
import time

from server import log_in, send, send_all, start

VILLAGES, CALLS, PROBLEMS = map(int, sys.argv[1:]) if sys.argv[1:] else (3_000, 40_000, 20)
LAST_DAY = datetime.date(2024, 5, 1)

rng = random.Random(1)

# The villages are scattered over a square, about 3 km apart. Armyworm is always common in its north.
side = math.sqrt(VILLAGES) * 3 / 111
places = [(rng.uniform(-side / 2, side / 2), 34 + rng.uniform(0, side)) for _ in range(VILLAGES)]
busyness = [rng.lognormvariate(0, 1) for _ in places]
problems = ["armyworm"] + [f"problem-{n}" for n in range(1, PROBLEMS)]
calls = []


def around(latitude, count):
    return sorted(range(VILLAGES), key=lambda n: math.dist(places[n], (latitude, 34 + side / 2)))[:count]


def usual_problem(village):
    share = 0.4 if places[village][0] > 0 else 0.1
    return "armyworm" if rng.random() < share else rng.choice(problems[1:])


def add_call(village, problem, days, farm=None):
    day = LAST_DAY - datetime.timedelta(rng.randrange(days))
    farm = farm or f"07{len(calls):08}"
    calls.append({"farm": farm, "village": f"v{village}", "crop": "maize", "problem": problem, "day": str(day)})


for village in rng.choices(range(VILLAGES), busyness, k=CALLS):
    add_call(village, usual_problem(village), 112)

# A radio show in the north brings many calls with the usual mix, and one farm calls all week.
for village in rng.choices(around(side / 4, 40), k=2_000):
    add_call(village, usual_problem(village), 7)
for _ in range(200):
    add_call(0, "problem-1", 7, farm="worried")

outbreaks = {"armyworm": around(-side / 4, 12), "problem-2": around(-side / 8, 6)}
for problem, villages in outbreaks.items():
    for village in rng.choices(villages, k=50):
        add_call(village, problem, 14)


def post(new_calls):
    send_all([("POST", "/calls/batch", {"calls": new_calls[n:n + 1000]}) for n in range(0, len(new_calls), 1000)], 2)


def scan(seed):
    began = time.time()
    number = send("POST", "/scans", {"through": str(LAST_DAY), "seed": seed})["id"]
    slowest = 0
    while True:
        asked = time.time()
        status = send("GET", f"/scans/{number}")["status"]
        slowest = max(slowest, time.time() - asked)
        if status != "waiting":
            break
        time.sleep(0.05)
    print(f"a scan took {time.time() - began:.1f} s, and the slowest reply meanwhile {slowest:.2f} s")
    return send("GET", f"/clusters?scan={number}&limit=200")


def check(report):
    assert report["scan"]["calls"] == len(calls) and report["scan"]["episodes"] == len(calls) - 199
    clusters = report["items"]
    print([(it["id"], it["problem"], it["cases"], it["expected"], it["p_value"]) for it in clusters])
    strongest = [next(it for it in clusters if it["problem"] == problem) for problem in outbreaks]
    for cluster in strongest:
        found = {village["id"] for village in cluster["villages"]}
        planted = {f"v{n}" for n in outbreaks[cluster["problem"]]}
        assert len(found & planted) >= len(planted) * 0.75 and len(found) <= len(planted) * 2, cluster

    # By chance, about one problem in 100 has a false cluster.
    assert all(it["problem"] not in ("armyworm", "problem-1") for it in clusters if it not in strongest)
    assert len(clusters) <= 3 + PROBLEMS // 50


server = start()
try:
    log_in()
    send_all([("PUT", f"/problems/{id}", {"name": id}) for id in problems], 32)
    villages = [{"name": f"Village {n}", "latitude": y, "longitude": x} for n, (y, x) in enumerate(places)]
    send_all([("PUT", f"/villages/v{n}", village) for n, village in enumerate(villages)], 32)
    post(calls)
    first = scan(seed=7)
    check(first)
    assert {it["problem"] for it in first["items"][:2]} == set(outbreaks)
    assert first["scan"]["rises"] == 0

    # The largest batch there can be is accepted. It's too old to be scanned.
    longest = {**calls[0], "farm": "é" * 100, "crop": "é" * 100, "day": "2020-01-01"}
    assert send("POST", "/calls/batch", {"calls": [longest] * 1000})["recorded"] == 1000

    # After a kill the report is still there, and the same seed finds it again.
    server.kill()
    server.wait()
    server = start()
    assert send("GET", f"/clusters?scan={first['scan']['id']}&limit=200") == first
    second = scan(seed=7)
    assert [{**it, "scan": 0} for it in second["items"]] == [{**it, "scan": 0} for it in first["items"]]

    # The rains bring two more armyworm calls for every five usual ones, and the outbreaks still stand out.
    posted = len(calls)
    for village in rng.choices(range(VILLAGES), busyness, k=CALLS // 20):
        add_call(village, "armyworm", 14)
    post(calls[posted:])
    send("PUT", "/problems/armyworm", {"name": "armyworm", "seasonal": True})
    third = scan(seed=7)
    check(third)
    assert [(it["problem"], it["allowed_for"]) for it in send("GET", "/rises")["items"]] == [("armyworm", True)]
    assert all(it["in_season"] == (it["problem"] == "armyworm") for it in third["items"])

    # A stop doesn't wait for a scan.
    send("POST", "/scans", {"through": str(LAST_DAY)})
    server.terminate()
    assert server.wait(60) == 0
finally:
    server.kill()
