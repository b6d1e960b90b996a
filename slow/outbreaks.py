#!/usr/bin/env python3
"""Times a large scan in which every problem has a small outbreak, while calls are posted and read.

Start it in an empty folder, with the program's path in PROGRAM and a free port in PORT. The arguments are
the numbers of villages, calls, problems and outbreaks, and the minutes that the scan may take
(100000 1000000 60 60 18).
"""
import datetime
import itertools
import math
import os
import random
import sys
import time

sys.path.insert(0, os.path.join(os.path.dirname(__file__), "..", "test"))
from server import log_in, send, send_all, start

VILLAGES, CALLS, PROBLEMS, OUTBREAKS = map(int, sys.argv[1:5] or (100_000, 1_000_000, 60, 60))
MAX_SECONDS = 60 * float(sys.argv[5] if sys.argv[5:] else 18)
LAST_DAY = datetime.date(2026, 5, 1)

rng = random.Random(1)
farms = itertools.count()


def call(village, problem, age):
    return {"farm": f"farm {next(farms)}", "village": f"v{village}", "crop": "maize", "problem": f"p{problem}",
            "day": str(LAST_DAY - datetime.timedelta(age))}


# The villages are scattered over a square, about 3 km apart.
side = math.sqrt(VILLAGES) * 3 / 111
villages = [{"name": f"Village {n}", "latitude": rng.uniform(-side / 2, side / 2), "longitude": 34 + rng.uniform(0, side)}
            for n in range(VILLAGES)]
busyness = [rng.lognormvariate(0, 1) for _ in villages]
calls = [call(village, rng.randrange(PROBLEMS), rng.randrange(112))
         for village in rng.choices(range(VILLAGES), busyness, k=CALLS)]
outbreaks = list(enumerate(rng.sample(range(VILLAGES), OUTBREAKS)))
calls += [call(village, problem, rng.randrange(7)) for problem, village in outbreaks for _ in range(30)]

server = start()
try:
    log_in()
    send_all([("PUT", f"/problems/p{n}", {"name": f"Problem {n}"}) for n in range(PROBLEMS)], 32)
    send_all([("PUT", f"/villages/v{n}", village) for n, village in enumerate(villages)], 32)
    send_all([("POST", "/calls/batch", {"calls": calls[n:n + 1000]}) for n in range(0, len(calls), 1000)], 2)

    began, slowest = time.time(), 0
    number = send("POST", "/scans", {"through": str(LAST_DAY)})["id"]
    while send("GET", f"/scans/{number}")["status"] == "waiting":
        asked = time.time()
        posted = send("POST", "/calls", call(0, 0, -1))  # It's after the scan's day.
        assert send("GET", f"/calls?day={posted['day']}&limit=1")["items"]
        slowest = max(slowest, time.time() - asked)
        assert time.time() - began < MAX_SECONDS, "the scan is too slow"
        time.sleep(0.2)

    seconds = time.time() - began
    found = sum(any(it["id"] == f"v{village}" for cluster in send("GET", f"/clusters?problem=p{problem}")["items"]
                    for it in cluster["villages"]) for problem, village in outbreaks)
    print(f"the scan took {seconds:.0f} s and found {found} of {OUTBREAKS} outbreaks; "
          f"posting and reading a call meanwhile took at most {slowest:.2f} s")
    assert found >= OUTBREAKS * 55 / 60 and slowest < 5
finally:
    server.kill()
