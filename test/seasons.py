#!/usr/bin/env python3
"""Scans made-up seasons of 1,000 quiet villages, and counts the outbreaks found and the false alarms.

The program's path is in PROGRAM, and a free port in PORT.
"""
import datetime
import itertools
import math
import random
import time

from server import log_in, send, send_all, start

VILLAGES, CALLS = 1_000, 4_000
PROBLEMS = ["caterpillars", "blight", "aphids", "rust", "locusts"]
USUAL_MIX = [30, 40, 20, 8, 2]

rng = random.Random(1)
farms = itertools.count()

# Seasons are far enough apart that a scan reads only its own.
last_days = (datetime.date(2001, 1, 1) + datetime.timedelta(140 * n) for n in itertools.count())

# The villages are scattered over a square, about 3 km apart.
side = math.sqrt(VILLAGES) * 3 / 111
places = [(rng.uniform(0, side), 34 + rng.uniform(0, side)) for _ in range(VILLAGES)]


def somewhere(count):
    center = rng.choice(places)
    return sorted(range(VILLAGES), key=lambda n: math.dist(places[n], center))[:count]


def usual_calls(villages, count, days, mix_in):
    busyness = [rng.lognormvariate(0, 0.7) for _ in villages]
    return [(village, rng.choices(PROBLEMS, mix_in(village))[0], rng.randrange(days))
            for village in rng.choices(villages, busyness, k=count)]


def clusters_in(calls):
    """Posts a season's calls, each a village, a problem and an age in days, and scans them."""
    last_day = next(last_days)
    bodies = [{"farm": f"farm {next(farms)}", "village": f"v{village}", "crop": "maize", "problem": problem,
               "day": str(last_day - datetime.timedelta(age))} for village, problem, age in calls]
    send_all([("POST", "/calls/batch", {"calls": bodies[n:n + 1000]}) for n in range(0, len(bodies), 1000)], 2)
    number = send("POST", "/scans", {"through": str(last_day)})["id"]
    while send("GET", f"/scans/{number}")["status"] == "waiting":
        time.sleep(0.02)
    return send("GET", f"/clusters?scan={number}")["items"]


def is_found(cases, spread_over):
    planted = somewhere(spread_over)
    calls = usual_calls(range(VILLAGES), CALLS, 112, lambda _: USUAL_MIX)
    calls += [(planted[n % spread_over], "caterpillars", rng.randrange(7)) for n in range(cases)]
    return any(cluster["problem"] == "caterpillars" and int(village["id"][1:]) in planted
               for cluster in clusters_in(calls) for village in cluster["villages"])


def false_alarms():
    """Each quarter of the map has a mix of its own, and a radio show brings more calls from one area."""
    mixes = {quarter: rng.sample(USUAL_MIX, len(PROBLEMS)) for quarter in itertools.product([False, True], repeat=2)}
    mix_in = lambda village: mixes[places[village][0] > side / 2, places[village][1] > 34 + side / 2]
    calls = usual_calls(range(VILLAGES), CALLS, 112, mix_in) + usual_calls(somewhere(30), 300, 7, mix_in)
    return len({cluster["problem"] for cluster in clusters_in(calls)})


server = start()
try:
    log_in()
    send_all([("PUT", f"/problems/{id}", {"name": id}) for id in PROBLEMS], 5)
    villages = [{"name": f"Village {n}", "latitude": y, "longitude": x} for n, (y, x) in enumerate(places)]
    send_all([("PUT", f"/villages/v{n}", village) for n, village in enumerate(villages)], 32)

    in_one = sum(is_found(30, spread_over=1) for _ in range(10))
    in_five = sum(is_found(20, spread_over=5) for _ in range(10))
    alarms = sum(false_alarms() for _ in range(40))
    print(f"found {in_one} of 10 in one village and {in_five} of 10 in five; {alarms} false alarms in 200")

    # Some are rightly missed, as in a village whose only earlier call was about caterpillars.
    assert in_one >= 7 and in_five >= 6

    # At one in 100, more than 6 would come by chance in one run of 230.
    assert alarms <= 6
finally:
    server.kill()
