#!/usr/bin/env python3
"""Starts the built server on data that was saved before `min_gain` and offsets.

That build was given the settings, the pair and the readings below, and named b as a likely source.
"""
from support.server import Server

SERIES = {
    "a": [60, 62, 64, 66, 68, 70, 72, 74, 76, 79],
    "b": [61, 62, 64, 67, 69, 70, 73, 74, 77, 78],
}


def check(server, min_gain, sources):
    assert server.json("GET", "/settings") == {
        "step_seconds": 60,
        "window_steps": 10,
        "max_lag_steps": 2,
        "min_overlap_steps": 4,
        "min_correlation": 0.7,
        "min_gain": min_gain,
    }
    period = "from=2027-01-07T09:00:00Z&to=2027-01-07T09:10:00Z"
    for zone, values in SERIES.items():
        assert server.json("GET", f"/zones/{zone}/readings?{period}")["readings"] == [
            {"at": f"2027-01-07T09:0{minute}:00.000Z", "sensor": "main", "humidity": value}
            for minute, value in enumerate(values)
        ]

    answer = server.json("GET", "/windows/2027-01-07T09:00:00Z")
    assert [(pair["leader"], pair["correlation"]) for pair in answer["pairs"]] == [("b", 0.995806)]
    assert answer["likely_sources"] == sources


with Server("before_min_gain.zip") as server:
    check(server, 0.3, [])
    server.json("PATCH", "/settings", {"min_gain": 0})
    server.kill_and_restart()
    check(server, 0, ["b"])

    # It has no offsets, and a new one applies to its readings.
    assert server.json("GET", "/clocks") == {"clocks": []}
    server.call("PUT", "/zones/b/sensors/main/clock", {"offset_seconds": 120})
    server.kill_and_restart()
    assert server.json("GET", "/windows/2027-01-07T09:00:00Z")["likely_sources"] == ["a"]
    server.call("PUT", "/zones/b/sensors/main/clock", {"offset_seconds": 0})
    check(server, 0, ["b"])
