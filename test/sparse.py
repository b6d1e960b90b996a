#!/usr/bin/env python3
"""Scans made-up seasons whose squares get about four calls a week, with and without a huge outbreak."""
import itertools
import random

from made_up import by_id, calls_before, far_apart_days, villages_in
from server import post_calls, put_problems, put_villages, report, running, scan

rng = random.Random(1)


def clustered_after(heard, last_day):
    """Posts more calls, and returns the villages that are then in caterpillar clusters."""
    post_calls(calls_before(last_day, heard))
    return villages_in(report(scan(last_day), "caterpillar")["items"])


def try_country(squares, last_day):
    """Returns whether a country has a false cluster, and whether an outbreak is then found there."""
    heard = [(4 * square + rng.randrange(4), rng.randrange(112))
             for square in range(squares) for _ in range(rng.randint(45, 70))]
    calls = [(village, "caterpillar" if rng.random() < (0.8 if age < 28 else 0.3) else "blight", age)
             for village, age in heard]
    has_false_cluster = bool(clustered_after(calls, last_day))
    planted = rng.randrange(4 * squares)
    return has_false_cluster, planted in clustered_after([(planted, "caterpillar", 2)] * 500, last_day)


for squares in [13, 51]:
    with running(data=f"{squares} squares"):
        put_problems(["caterpillar"], seasonal=True)
        put_problems(["blight"])
        put_villages(by_id([(rng.uniform(0.02, 0.23), 34 + n // 4 / 2 + rng.uniform(0.02, 0.23))
                            for n in range(4 * squares)]))
        last_days = itertools.islice(far_apart_days(), 60)
        alarms, found = map(sum, zip(*(try_country(squares, last_day) for last_day in last_days)))

    print(f"of 60 countries of {squares} squares, {alarms} had a false cluster, and {found} found the outbreak")
    assert alarms <= 3 and found >= 57
