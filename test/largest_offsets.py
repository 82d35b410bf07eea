#!/usr/bin/env python3
"""Has 1,000 offsets in one zone, over two hours, and reads 3,000 windows of twenty seconds."""
import random

from support.bulk import check_perfect_lags, noise
from support.model import Model, cell
from support.server import Server, timestamp


def is_clear(settings, damp):
    """For one window. So few samples of noise can fit almost as well the other way, by chance."""
    model = Model(**settings)
    for zone, values in ("off", damp[1:]), ("right", damp[:-1]):
        batch = [(2 * step, round(100 * value)) for step, value in enumerate(values)]
        model.record(zone, "main", batch)
    return model.lag("off", "right", 0)["clear"]


random.seed(1)
with Server() as server:
    settings = {"step_seconds": 2, "window_steps": 10, "max_lag_steps": 2, "min_overlap_steps": 4}
    server.json("PATCH", "/settings", settings)
    offsets = [-3_600 + 7 * i for i in range(999)] + [3_600]
    for i, offset in enumerate(offsets):
        server.call("PUT", f"/zones/off/sensors/{i:064}/clock", {"offset_seconds": offset})
    assert [clock["offset_seconds"] for clock in server.json("GET", "/clocks")["clocks"]] == offsets

    # The sensors take turns, and the zone is really one step ahead of its neighbor.
    damp = noise(30_001)
    for i, offset in enumerate(offsets):
        steps = range(i, 30_000, 1_000)
        ahead = [{"at": timestamp(2 * step - offset), "humidity": damp[step + 1]} for step in steps]
        behind = [{"at": timestamp(2 * step), "humidity": damp[step]} for step in steps]
        server.call("POST", "/zones/off/readings", {"sensor": f"{i:064}", "readings": ahead})
        server.call("POST", "/zones/right/readings", {"readings": behind})

    server.call("PUT", "/neighbors/off/right")
    rows = server.export("off", "right", 0, 60_000)
    check_perfect_lags(rows, 3_000, steps=1, seconds=2)
    clear = [is_clear(settings, damp[step:step + 11]) for step in range(0, 30_000, 10)]
    assert [row["clear"] for row in rows] == list(map(cell, clear))
    assert server.report(0, 60_000)["pairs"][0]["first_led"] == sum(clear)
