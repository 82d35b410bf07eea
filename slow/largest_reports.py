#!/usr/bin/env python3
"""Asks for the largest reports with the largest settings, while a sensor keeps posting.

The posts make the store merge its files and drop the state that a report is reading. This takes a
few minutes, so the gate leaves it out. Run it in an empty folder, with PROGRAM and PORT set.
"""
import itertools
import pathlib
import random
import sys
import time
from concurrent.futures import ThreadPoolExecutor

sys.path.append(str(pathlib.Path(__file__).parent.parent / "test"))
from support.bulk import LARGEST_BATCH, check_report, noise, post_minutes
from support.server import Server

WINDOW_STEPS = 1_440


def check_while_posting(server, zones, pairs, windows):
    """Each zone is eight steps behind the one before."""
    damp = noise(windows * WINDOW_STEPS + 360)
    for i, zone in enumerate(zones):
        post_minutes(server, zone, damp[360 - 8 * i:][:windows * WINDOW_STEPS])
    for first, second in pairs:
        server.call("PUT", f"/neighbors/{first}/{second}")

    began = time.monotonic()
    lags = {pair: 8 * (zones.index(pair[1]) - zones.index(pair[0])) for pair in pairs}
    with ThreadPoolExecutor(1) as pool:
        report = pool.submit(check_report, server, windows, WINDOW_STEPS, lags)
        while not report.done():
            post_minutes(server, f"other-{random.getrandbits(64)}", noise(LARGEST_BATCH), 10**8)
        report.result()
    print(f"{windows} windows of {len(pairs)} pairs took {time.monotonic() - began:.0f} s")

    for first, second in pairs:
        server.call("DELETE", f"/neighbors/{first}/{second}")


random.seed(1)
with Server() as server:
    server.json("PATCH", "/settings", {"window_steps": WINDOW_STEPS, "max_lag_steps": 360})
    zones = [f"{i:064}" for i in range(46)]
    check_while_posting(server, zones, list(itertools.combinations(zones, 2))[:1_000], 15)
    zones = list("abcd")
    check_while_posting(server, zones, list(itertools.combinations(zones, 2))[:5], 3_000)
