#!/usr/bin/env python3
"""Scans 1,000 quiet villages with many sets of made-up calls, and counts the outbreaks found and the false alarms."""
import itertools
import random

from made_up import by_id, calls_before, far_apart_days, nearest, scatter, side_for, villages_in
from server import post_calls, put_problems, put_villages, report, running, scan

VILLAGES, CALLS = 1_000, 4_000
PROBLEMS = ["caterpillars", "blight", "aphids", "rust", "locusts"]
USUAL_MIX = [30, 40, 20, 8, 2]

rng = random.Random(1)
last_days = far_apart_days()
side = side_for(VILLAGES)
places = scatter(rng, VILLAGES, side, south=0)


def somewhere(count):
    return nearest(places, rng.choice(places), count)


def usual_calls(villages, count, days, mix_in):
    busyness = [rng.lognormvariate(0, 0.7) for _ in villages]
    return [(village, rng.choices(PROBLEMS, mix_in(village))[0], rng.randrange(days))
            for village in rng.choices(villages, busyness, k=count)]


def clusters_in(heard, problem=""):
    last_day = next(last_days)
    post_calls(calls_before(last_day, heard))
    return report(scan(last_day), problem)["items"]


def is_found(cases, spread_over):
    planted = somewhere(spread_over)
    calls = usual_calls(range(VILLAGES), CALLS, 112, lambda _: USUAL_MIX)
    calls += [(planted[n % spread_over], "caterpillars", rng.randrange(7)) for n in range(cases)]
    return not villages_in(clusters_in(calls, "caterpillars")).isdisjoint(planted)


def false_alarms():
    """Each quarter of the map has a mix of its own, and a radio show brings more calls from one area."""
    mixes = {quarter: rng.sample(USUAL_MIX, len(PROBLEMS)) for quarter in itertools.product([False, True], repeat=2)}
    mix_in = lambda village: mixes[places[village][0] > side / 2, places[village][1] > 34 + side / 2]
    calls = usual_calls(range(VILLAGES), CALLS, 112, mix_in) + usual_calls(somewhere(30), 300, 7, mix_in)
    return len({cluster["problem"] for cluster in clusters_in(calls)})


with running():
    put_problems(PROBLEMS)
    put_villages(by_id(places))

    in_one = sum(is_found(30, spread_over=1) for _ in range(10))
    in_five = sum(is_found(20, spread_over=5) for _ in range(10))
    alarms = sum(false_alarms() for _ in range(40))
    print(f"found {in_one} of 10 in one village and {in_five} of 10 in five; {alarms} false alarms in 200")

    # Some are rightly missed, as in a village whose only earlier call was about caterpillars.
    assert in_one >= 7 and in_five >= 6

    # At one in 100, more than 6 would come by chance in one run of 230.
    assert alarms <= 6
