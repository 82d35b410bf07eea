#!/usr/bin/env python3
"""Starts the built server on data that was saved before `reverse_correlation` and ignored sensors.

That build was given the readings of misting on a timer, and named b as a likely source.
"""
from support.server import Server

FIELDS = "lag_steps", "correlation", "zero_lag_correlation", "reverse_correlation", "clear"


def check(server, expected):
    answer = server.json("GET", "/windows/2027-01-07T09:00:00Z")
    assert [[pair[field] for field in FIELDS] for pair in answer["pairs"]] == [expected], answer
    assert answer["likely_sources"] == []


with Server("before_reverse_correlation.zip") as server:
    assert server.json("GET", "/ignored") == {"sensors": []}
    check(server, [-4, 1, 0.04034, 0.998368, False])

    server.call("PUT", "/zones/b/sensors/main/ignored")
    server.kill_and_restart()
    check(server, [None, None, None, None, False])
    server.call("DELETE", "/zones/b/sensors/main/ignored")
    check(server, [-4, 1, 0.04034, 0.998368, False])
