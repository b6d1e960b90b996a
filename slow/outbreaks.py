#!/usr/bin/env python3
"""Times a large scan in which every problem has a small outbreak, while calls are posted and read.

Start it in an empty folder, with the program's path in PROGRAM and a free port in PORT. The arguments are
the numbers of villages, calls, problems and outbreaks, and the minutes that the scan may take
(100000 1000000 60 60 18).
"""
import datetime
import os
import random
import sys
import time

sys.path.insert(0, os.path.join(os.path.dirname(__file__), "..", "test"))
from made_up import by_id, call, calls_before, scatter, side_for, villages_in
from server import post_calls, put_problems, put_villages, report, running, scan, send

VILLAGES, CALLS, PROBLEMS, OUTBREAKS = map(int, sys.argv[1:5] or (100_000, 1_000_000, 60, 60))
MAX_SECONDS = 60 * float(sys.argv[5] if sys.argv[5:] else 18)
LAST_DAY = datetime.date(2026, 5, 1)

rng = random.Random(1)
side = side_for(VILLAGES)
places = scatter(rng, VILLAGES, side, south=-side / 2)
busyness = [rng.lognormvariate(0, 1) for _ in places]
problems = [f"p{n}" for n in range(PROBLEMS)]
heard = [(village, rng.choice(problems), rng.randrange(112))
         for village in rng.choices(range(VILLAGES), busyness, k=CALLS)]
outbreaks = list(zip(problems, rng.sample(range(VILLAGES), OUTBREAKS)))
heard += [(village, problem, rng.randrange(7)) for problem, village in outbreaks for _ in range(30)]
reply_times = [0]


def post_and_read_a_call():
    asked = time.time()
    posted = send("POST", "/calls", call("v0", "p0", LAST_DAY + datetime.timedelta(1)))  # The scan leaves it out.
    assert send("GET", f"/calls?day={posted['day']}&limit=1")["items"]
    reply_times.append(time.time() - asked)
    assert time.time() - began < MAX_SECONDS, "the scan is too slow"
    time.sleep(0.2)


with running():
    put_problems(problems)
    put_villages(by_id(places))
    post_calls(calls_before(LAST_DAY, heard))

    began = time.time()
    number = scan(LAST_DAY, meanwhile=post_and_read_a_call)
    seconds, slowest = time.time() - began, max(reply_times)
    found = sum(village in villages_in(report(number, problem)["items"]) for problem, village in outbreaks)
    print(f"the scan took {seconds:.0f} s and found {found} of {OUTBREAKS} outbreaks; "
          f"posting and reading a call meanwhile took at most {slowest:.2f} s")
    assert found >= OUTBREAKS * 55 / 60 and slowest < 5
