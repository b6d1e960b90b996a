#!/usr/bin/env python3
"""Scans made-up rainy seasons, and counts the rises, the false alarms and the outbreaks that are found.

Start it in an empty folder, with the program's path in PROGRAM and a free port in PORT. The arguments are
the lengths of season to try, in weeks (1 2 3 4). Each gets 100 seasons, and takes about two minutes.
"""
import collections
import datetime
import os
import random
import shutil
import sys

sys.path.insert(0, os.path.join(os.path.dirname(__file__), "..", "test"))
from made_up import by_id, calls_before, nearest, scatter, villages_in
from server import post_calls, put_problems, put_villages, report, running, scan, send

VILLAGES, CALLS, SEASONS = 1_000, 13_000, 100
SIDE = 95 / 111.19
LAST_DAY = datetime.date(2026, 5, 1)


def scan_after(heard):
    """Posts more calls, and returns the number of a scan of them."""
    post_calls(calls_before(LAST_DAY, heard))
    return scan(LAST_DAY)


def clustered(number):
    return villages_in(report(number, "caterpillar")["items"])


def try_season(rng, weeks):
    """Scans a new country in its season, and then as an outbreak grows there."""
    places = scatter(rng, VILLAGES, SIDE, south=rng.uniform(-1, 0), west=rng.uniform(34, 35))
    put_problems(["caterpillar"], seasonal=True)
    put_problems(["blight"])
    put_villages(by_id(places))

    busyness = [rng.lognormvariate(0, 1) for _ in places]
    heard = [(village, rng.randrange(112)) for village in rng.choices(range(VILLAGES), busyness, k=CALLS)]
    first = scan_after([(village, "caterpillar" if rng.random() < (0.6 if age < 7 * weeks else 0.3) else "blight", age)
                        for village, age in heard])
    rises = send("GET", f"/rises?scan={first}&problem=caterpillar")["items"]
    result = {"false alarms": bool(clustered(first)), "rises": any(rise["allowed_for"] for rise in rises)}

    planted = nearest(places, rng.choice(places), 10)
    for before, total in [(0, 40), (40, 100)]:
        number = scan_after([(planted[n % 10], "caterpillar", rng.randrange(7)) for n in range(before, total)])
        result[f"{total} farms"] = not clustered(number).isdisjoint(planted)
    return result


for weeks in map(int, sys.argv[1:] or "1234"):
    rng, counts = random.Random(weeks), collections.Counter()
    for _ in range(SEASONS):
        try:
            with running(data="rains"):
                counts.update({name: int(happened) for name, happened in try_season(rng, weeks).items()})
        finally:
            shutil.rmtree("rains")

    print(f"In {SEASONS} seasons of {weeks} weeks: {dict(counts)}", flush=True)
    assert counts["rises"] >= 95 and counts["false alarms"] <= 5
    assert counts["100 farms"] >= 90 and counts["40 farms"] >= 40
