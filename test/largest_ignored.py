#!/usr/bin/env python3
"""Has 1,000 ignored sensors in one zone, and reads 3,000 windows that they've posted to."""
import random

from support.bulk import check_perfect_lags, noise, post_minutes
from support.server import Server, timestamp

random.seed(1)
with Server() as server:
    settings = {"window_steps": 10, "max_lag_steps": 2, "min_overlap_steps": 3}
    server.json("PATCH", "/settings", settings)
    damp = noise(30_001)
    post_minutes(server, "ahead", damp[1:])
    post_minutes(server, "behind", damp[:-1])
    for i in range(1_000):
        minutes = range(i, 30_000, 1_000)
        strays = [{"at": timestamp(60 * minute), "humidity": 0} for minute in minutes]
        server.call("POST", "/zones/ahead/readings", {"sensor": f"{i:064}", "readings": strays})
        server.call("PUT", f"/zones/ahead/sensors/{i:064}/ignored")
    assert len(server.json("GET", "/ignored")["sensors"]) == 1_000

    server.call("PUT", "/neighbors/ahead/behind")
    rows = server.export("ahead", "behind", 0, 60 * 30_000)
    check_perfect_lags(rows, 3_000, steps=1, seconds=60)
    assert server.report(0, 60 * 30_000)["pairs"][0]["typical_lag_seconds"] == 60
