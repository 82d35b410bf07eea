#!/usr/bin/env python3
"""Starts the built server on data that an earlier build saved with an offset and an ignored sensor.

That build gave the answer and the cursor below.
"""
from support.server import Server

CURSOR = "a.1799312400000000.1799313000000000.klGPxqcGZHciUscAbWFpbg"

with Server("with_every_table.zip") as server:
    clock = {"zone": "b", "sensor": "main", "offset_seconds": 120}
    assert server.json("GET", "/clocks") == {"clocks": [clock]}
    assert server.json("GET", "/ignored") == {"sensors": [{"zone": "b", "sensor": "stray"}]}

    answer = server.json("GET", "/windows/2027-01-07T09:00:00Z")
    assert [(pair["lag_steps"], pair["correlation"]) for pair in answer["pairs"]] == [(1, 1)]
    assert answer["likely_sources"] == ["a"] and answer["revision"] == 22

    period = "from=2027-01-07T09:00:00Z&to=2027-01-07T09:10:00Z"
    page = server.json("GET", f"/zones/a/readings?{period}&cursor={CURSOR}")
    assert [reading["humidity"] for reading in page["readings"]] == [62, 60]
