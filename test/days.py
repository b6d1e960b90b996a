#!/usr/bin/env python3
"""Pages through 28 days of scans, which each report a wide cluster for every problem and place.

The arguments, if there are any, are the numbers of places and problems.
"""
import math
import sys
import time

from made_up import call
from server import post_calls, put_problems, put_villages, running, scan, send

PLACES, PROBLEMS = map(int, sys.argv[1:]) if sys.argv[1:] else (12, 5)


def village(place, n):
    return f"{place}-{n}".rjust(64, "v")


# A place's 50 villages are on a ring. Every fifth one calls, so a circle needs 46 to hold its cases.
def position(place, n):
    angle = n * math.tau / 50
    return 0.05 * math.sin(angle), 30 + place / 2 + 0.05 * math.cos(angle)


problems = [f"problem-{n}" for n in range(PROBLEMS)]
callers = [village(place, n) for place in range(PLACES) for n in range(0, 50, 5)]
calls = [call(caller, "usual", "2026-03-01") for caller in callers for _ in range(3 * PROBLEMS)]
calls += [call(caller, problem, "2026-04-01") for caller in callers for problem in problems]


def read_all(query):
    items, cursor, times = [], "", []
    while cursor is not None:
        asked = time.time()
        page = send("GET", f"/clusters?{query}&from={cursor}")
        times.append(time.time() - asked)
        items += page["items"]
        cursor = page["next"]
    print(f"{query}: {len(items)} clusters in {len(times)} pages, and the slowest took {max(times):.2f} s")
    return items


with running():
    put_problems(problems + ["usual"])
    put_villages({village(place, n): position(place, n) for place in range(PLACES) for n in range(50)})
    post_calls(calls)

    numbers = [scan(f"2026-04-{day:02}") for day in range(1, 29)]
    own = read_all(f"scan={numbers[-1]}")
    assert len(own) == PLACES * PROBLEMS and all(len(it["villages"]) == 46 for it in own)
    assert read_all("days=28") == own

    # The calls are then four weeks old, so the next scan reports nothing.
    assert read_all(f"scan={scan('2026-04-29')}") == []
    assert read_all("days=28") == own
    assert read_all("days=2&problem=problem-0") == [it for it in own if it["problem"] == "problem-0"]
