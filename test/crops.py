#!/usr/bin/env python3
"""Scans an outbreak in which each of 340,000 farms names a different crop, of the longest length.

The program's path is in PROGRAM, and a free port in PORT.
"""
import time

from server import log_in, send, send_all, start

FARMS = 340_000


def call(farm, crop, problem, day):
    return {"farm": farm, "village": "kiptere", "crop": crop, "problem": problem, "day": day}


def crop(number):
    return f"{number:0200}"


calls = [call(f"earlier {n}", "maize", "blight", "2026-03-10") for n in range(20)]
calls += [call(f"07{n:08}", crop(n), "armyworm", "2026-04-29") for n in range(FARMS)]

server = start()
try:
    log_in()
    send("PUT", "/villages/kiptere", {"name": "Kiptere", "latitude": -0.35, "longitude": 35.11})
    for problem in ["armyworm", "blight"]:
        send("PUT", f"/problems/{problem}", {"name": problem})
    send_all([("POST", "/calls/batch", {"calls": calls[n:n + 1000]}) for n in range(0, len(calls), 1000)], 2)

    number = send("POST", "/scans", {"through": "2026-05-01"})["id"]
    while (status := send("GET", f"/scans/{number}")["status"]) == "waiting":
        time.sleep(0.1)
    assert status == "done", status

    [cluster] = send("GET", "/clusters")["items"]
    assert cluster["crops"] == [{"crop": crop(n), "cases": 1} for n in range(20)]
    assert cluster["cases"] == FARMS and cluster["other_crop_cases"] == FARMS - 20
finally:
    server.kill()
