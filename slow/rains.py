#!/usr/bin/env python3
"""Scans made-up rainy seasons, and counts the rises, the false alarms and the outbreaks that are found.

Start it in an empty folder, with the program's path in PROGRAM and a free port in PORT. The arguments are
the lengths of season to try, in weeks (1 2 3 4). Each gets 100 seasons, and takes about two minutes.
"""
import collections
import datetime
import itertools
import math
import os
import random
import shutil
import sys
import time

sys.path.insert(0, os.path.join(os.path.dirname(__file__), "..", "test"))
from server import log_in, send, send_all, start

VILLAGES, CALLS, SEASONS = 1_000, 13_000, 100
SIDE = 95 / 111.19
LAST_DAY = datetime.date(2026, 5, 1)

farms = itertools.count()


def post(calls):
    """Posts calls that are each a village, a problem and an age in days."""
    bodies = [{"farm": f"farm {next(farms)}", "village": f"v{village}", "crop": "maize", "problem": problem,
               "day": str(LAST_DAY - datetime.timedelta(age))} for village, problem, age in calls]
    send_all([("POST", "/calls/batch", {"calls": bodies[n:n + 1000]}) for n in range(0, len(bodies), 1000)], 2)


def scan():
    """Returns the villages that are in caterpillar clusters."""
    number = send("POST", "/scans", {"through": str(LAST_DAY)})["id"]
    while send("GET", f"/scans/{number}")["status"] == "waiting":
        time.sleep(0.02)
    clusters = send("GET", "/clusters?problem=caterpillar&limit=200")["items"]
    return {int(village["id"][1:]) for cluster in clusters for village in cluster["villages"]}


def try_season(rng, weeks):
    """Scans a new country in its season, and then as an outbreak grows there."""
    south, west = rng.uniform(-1, 0), rng.uniform(34, 35)
    places = [(south + rng.uniform(0, SIDE), west + rng.uniform(0, SIDE)) for _ in range(VILLAGES)]
    send("PUT", "/problems/caterpillar", {"name": "Caterpillar", "seasonal": True})
    send("PUT", "/problems/blight", {"name": "Blight"})
    send_all([("PUT", f"/villages/v{n}", {"name": f"Village {n}", "latitude": y, "longitude": x})
              for n, (y, x) in enumerate(places)], 32)

    busyness = [rng.lognormvariate(0, 1) for _ in places]
    heard = [(village, rng.randrange(112)) for village in rng.choices(range(VILLAGES), busyness, k=CALLS)]
    post([(village, "caterpillar" if rng.random() < (0.6 if age < 7 * weeks else 0.3) else "blight", age)
          for village, age in heard])
    result = {"false alarms": bool(scan())}
    result["rises"] = any(rise["allowed_for"] for rise in send("GET", "/rises?problem=caterpillar")["items"])

    center = rng.choice(places)
    planted = sorted(range(VILLAGES), key=lambda n: math.dist(places[n], center))[:10]
    for before, total in [(0, 40), (40, 100)]:
        post([(planted[n % 10], "caterpillar", rng.randrange(7)) for n in range(before, total)])
        result[f"{total} farms"] = not scan().isdisjoint(planted)
    return result


for weeks in map(int, sys.argv[1:] or "1234"):
    rng, counts = random.Random(weeks), collections.Counter()
    for _ in range(SEASONS):
        os.environ["DATA"] = "rains"
        server = start()
        try:
            log_in()
            counts.update({name: int(happened) for name, happened in try_season(rng, weeks).items()})
        finally:
            server.kill()
            server.wait()
            shutil.rmtree("rains")

    print(f"In {SEASONS} seasons of {weeks} weeks: {dict(counts)}", flush=True)
    assert counts["rises"] >= 95 and counts["false alarms"] <= 5
    assert counts["100 farms"] >= 90 and counts["40 farms"] >= 40
