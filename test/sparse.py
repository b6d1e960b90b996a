#!/usr/bin/env python3
"""Scans made-up seasons whose squares get about four calls a week, with and without a huge outbreak.

The program's path is in PROGRAM, and a free port in PORT.
"""
import datetime
import itertools
import os
import random
import time

from server import log_in, send, send_all, start

rng = random.Random(1)
farms = itertools.count()

# Each country has its own day, so far from the others that a scan reads only its own calls.
LAST_DAYS = [datetime.date(2001, 1, 1) + datetime.timedelta(140 * n) for n in range(60)]


def clustered_after(calls, last_day):
    """Posts calls that are each a village, a problem and an age in days. Returns the villages in clusters."""
    bodies = [{"farm": f"farm {next(farms)}", "village": f"v{village}", "crop": "maize", "problem": problem,
               "day": str(last_day - datetime.timedelta(age))} for village, problem, age in calls]
    send_all([("POST", "/calls/batch", {"calls": bodies[n:n + 1000]}) for n in range(0, len(bodies), 1000)], 2)
    number = send("POST", "/scans", {"through": str(last_day)})["id"]
    while send("GET", f"/scans/{number}")["status"] == "waiting":
        time.sleep(0.01)
    clusters = send("GET", "/clusters?problem=caterpillar")["items"]
    return {int(village["id"][1:]) for cluster in clusters for village in cluster["villages"]}


def try_country(squares, last_day):
    """Returns whether a country has a false cluster, and whether an outbreak is then found there."""
    heard = [(4 * square + rng.randrange(4), rng.randrange(112))
             for square in range(squares) for _ in range(rng.randint(45, 70))]
    calls = [(village, "caterpillar" if rng.random() < (0.8 if age < 28 else 0.3) else "blight", age)
             for village, age in heard]
    has_false_cluster = bool(clustered_after(calls, last_day))
    planted = rng.randrange(4 * squares)
    return has_false_cluster, planted in clustered_after([(planted, "caterpillar", 2)] * 500, last_day)


for squares in [13, 51]:
    os.environ["DATA"] = f"{squares} squares"
    server = start()
    try:
        log_in()
        send("PUT", "/problems/caterpillar", {"name": "Caterpillar", "seasonal": True})
        send("PUT", "/problems/blight", {"name": "Blight"})
        villages = [{"name": f"Village {n}", "latitude": rng.uniform(0.02, 0.23),
                     "longitude": 34 + n // 4 / 2 + rng.uniform(0.02, 0.23)} for n in range(4 * squares)]
        send_all([("PUT", f"/villages/v{n}", village) for n, village in enumerate(villages)], 32)
        alarms, found = map(sum, zip(*(try_country(squares, last_day) for last_day in LAST_DAYS)))
    finally:
        server.kill()
        server.wait()

    print(f"of 60 countries of {squares} squares, {alarms} had a false cluster, and {found} found the outbreak")
    assert alarms <= 3 and found >= 57
