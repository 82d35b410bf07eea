#!/usr/bin/env python3
"""Sends the built server the largest batch and window, and a year's export and report."""
import itertools
import random
from concurrent.futures import ThreadPoolExecutor

from support.bulk import check_perfect_lags, check_report, noise, post_minutes
from support.model import shown
from support.server import Server, period, timestamp


def check_series(server, zone, values, since, until):
    """Lists a range of minutes a page at a time, and expects each of its readings once."""
    path = f"/zones/{zone}/readings?{period(60 * since, 60 * until)}"
    listed, cursor = [], ""
    while cursor is not None:
        page = server.json("GET", f"{path}&limit=5000&cursor={cursor}")
        listed += [(reading["at"], reading["humidity"]) for reading in page["readings"]]
        cursor = page["next"]
    assert [at for at, _ in listed] == [shown(60 * minute) for minute in range(since, until)]
    assert all(abs(saved - sent) < 0.0051 for (_, saved), sent in zip(listed, values[since:]))


def check_export(server, window_steps, lag):
    """Exports 3,000 full windows, in which one zone follows the other by `lag` steps."""
    minutes = 3_000 * window_steps
    damp = noise(minutes + lag)
    post_minutes(server, "ahead", damp[lag:])
    post_minutes(server, "behind", damp[:minutes])

    # By now most of them are in the store's files, where the walk over a range isn't proved.
    server.kill_and_restart()
    check_series(server, "ahead", damp[lag:], 1, minutes - 1)

    server.call("PUT", "/neighbors/ahead/behind")
    rows = server.export("ahead", "behind", 0, 60 * minutes)
    check_perfect_lags(rows, 3_000, steps=lag, seconds=60 * lag)
    check_report(server, 3_000, window_steps, {("ahead", "behind"): lag})
    server.call("DELETE", "/neighbors/ahead/behind")


def check_window(server):
    """Has 1,000 pairs in the longest window, with each zone eight steps behind the one before."""
    server.json("PATCH", "/settings", {"window_steps": 1_440, "max_lag_steps": 360})
    zones = [f"{i:064}" for i in range(46)]
    damp = noise(1_440 + 360)
    for i, zone in enumerate(zones):
        post_minutes(server, zone, damp[360 - 8 * i:][:1_440])
    for first, second in itertools.islice(itertools.combinations(zones, 2), 1_000):
        server.call("PUT", f"/neighbors/{first}/{second}")

    # Every open dashboard asks at once when a window changes.
    with ThreadPoolExecutor(20) as pool:
        answers = list(pool.map(lambda _: server.json("GET", f"/windows/{timestamp(0)}"), range(20)))
    for answer in answers:
        assert len(answer["pairs"]) == 1_000 and answer["likely_sources"] == [zones[0]]
        for pair in answer["pairs"]:
            assert pair["lag_steps"] == 8 * (int(pair["second"]) - int(pair["first"])), pair


random.seed(1)
with Server() as server:
    check_export(server, window_steps=180, lag=30)
    check_window(server)
