#!/usr/bin/env python3
"""Scans an outbreak in which each of 340,000 farms names a different crop, of the longest length."""
from made_up import call
from server import post_calls, put_problems, put_villages, report, running, scan

FARMS = 340_000


def crop(number):
    return f"{number:0200}"


calls = [call("kiptere", "blight", "2026-03-10") for _ in range(20)]
calls += [call("kiptere", "armyworm", "2026-04-29", f"07{n:08}", crop(n)) for n in range(FARMS)]

with running():
    put_villages({"kiptere": (-0.35, 35.11)})
    put_problems(["armyworm", "blight"])
    post_calls(calls)

    [cluster] = report(scan("2026-05-01"))["items"]
    assert cluster["crops"] == [{"crop": crop(n), "cases": 1} for n in range(20)]
    assert cluster["cases"] == FARMS and cluster["other_crop_cases"] == FARMS - 20
