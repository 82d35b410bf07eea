#!/usr/bin/env python3
"""Compares ignored sensors with the model."""
import itertools
import random

from support.both import run_checks


def check_against_model(both):
    """Sensors are ignored and brought back, as they post and their offsets change."""
    zones, since, until = ["s", "s-", "t"], 1_000, 1_030
    sensors = list(itertools.product(zones, ["m", "main", "stray"]))

    def post(zone, sensor):
        offset = both.model.offsets[zone, sensor]
        seconds = random.sample(range(since - offset, until - offset), random.choice([1, 20]))
        both.post(zone, sensor, [(second, random.randint(0, 10_000)) for second in seconds])

    def set_offset(zone, sensor):
        both.set_offset(zone, sensor, random.choice([0, 0, 1, -2, 10, -25, 3_600]))

    def answers():
        return [both.check_window(second) for second in range(since, until, 10)]

    both.retune(step_seconds=1, window_steps=10, max_lag_steps=2, min_overlap_steps=3)
    for first, second in itertools.combinations(zones, 2):
        both.toggle(first, second)

    for turn in range(400):
        before, sensor = answers(), random.choice(sensors)
        was_ignored = sensor in both.model.ignored
        random.choices([post, set_offset, both.toggle_ignored], [3, 1, 2])[0](*sensor)
        if turn == 200:
            both.server.kill_and_restart()
        if was_ignored and sensor in both.model.ignored:
            assert answers() == before
        if turn % 10 == 0:
            both.check_report(since, until)
            both.check_exports(since, until)


run_checks(check_against_model)
