#!/usr/bin/env python3
"""Compares ignored sensors with the model, and then ignores as many as there can be."""
import csv
import itertools
import random

from support.both import Both
from support.bulk import noise, post_minutes
from support.server import Server, timestamp


def check_against_model(both):
    """Sensors are ignored and brought back, as they post and their offsets change."""
    zones, since, until = ["s", "s-", "t"], 1_000, 1_030
    sensors = list(itertools.product(zones, ["m", "main", "stray"]))

    def post(zone, sensor):
        offset = both.model.offsets[zone, sensor]
        seconds = random.sample(range(since - offset, until - offset), random.choice([1, 20]))
        both.post(zone, sensor, [(second, random.randint(0, 10_000)) for second in seconds])

    def set_offset(zone, sensor):
        both.set_offset(zone, sensor, random.choice([0, 0, 1, -2, 10, -25, 3_600]))

    def answers():
        return [both.check_window(second) for second in range(since, until, 10)]

    both.model.settings = both.server.json("GET", "/settings")
    both.retune(step_seconds=1, window_steps=10, max_lag_steps=2, min_overlap_steps=3)
    for first, second in itertools.combinations(zones, 2):
        both.toggle(first, second)

    for turn in range(400):
        before, sensor = answers(), random.choice(sensors)
        was_ignored = sensor in both.model.ignored
        random.choices([post, set_offset, both.toggle_ignored], [3, 1, 2])[0](*sensor)
        if turn == 200:
            both.server.kill_and_restart()
        if was_ignored and sensor in both.model.ignored:
            assert answers() == before
        if turn % 10 == 0:
            both.check_report(since, until)
            both.check_exports(since, until)


def check_largest(both):
    """Has 1,000 ignored sensors in one zone, and reads 3,000 windows that they've posted to."""
    server = both.server
    for first, second in sorted(both.model.pairs):
        both.toggle(first, second)
    for sensor in sorted(both.model.ignored):
        both.toggle_ignored(*sensor)
    both.retune(step_seconds=60)

    damp = noise(30_001)
    post_minutes(server, "ahead", damp[1:])
    post_minutes(server, "behind", damp[:-1])
    for i in range(1_000):
        minutes = range(i, 30_000, 1_000)
        strays = [{"at": timestamp(60 * minute), "humidity": 0} for minute in minutes]
        server.call("POST", "/zones/ahead/readings", {"sensor": f"{i:064}", "readings": strays})
        server.call("PUT", f"/zones/ahead/sensors/{i:064}/ignored")
    assert len(server.json("GET", "/ignored")["sensors"]) == 1_000

    server.call("PUT", "/neighbors/ahead/behind")
    period = f"from={timestamp(0)}&to={timestamp(60 * 30_000)}"
    sheet = server.call("GET", f"/neighbors/ahead/behind/lags.csv?{period}")
    rows = list(csv.reader(sheet.decode().splitlines()))[1:]
    assert [row[5:8] for row in rows] == [["1", "60", "1.000000"]] * 3_000
    assert server.json("GET", f"/sources?{period}")["pairs"][0]["typical_lag_seconds"] == 60


random.seed(1)
with Server() as server:
    both = Both(server)
    check_against_model(both)
    check_largest(both)
