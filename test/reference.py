#!/usr/bin/env python3
"""Compares the built server with a plain version of its rules, in support/model.py.

Readings arrive late, out of order and corrected. Answers are read between the changes, so that a
stale one would show, and the server is killed along the way.
"""
import itertools
import math
import random

from support.both import run_checks


def check_noisy_damp(both):
    """The damp starts in b, and never reaches e."""
    step, window, delays = 30, 1_200, {"a": 3, "b": 0, "c": 2, "d": 7}

    def measure(zone, second):
        damp = math.sin((second / step - delays[zone]) / 3) if zone in delays else 0
        return round(7000 + 2000 * damp) + random.randint(-150, 150)

    both.retune(step_seconds=step, window_steps=40, max_lag_steps=6, min_overlap_steps=12)
    for first, second in "ba", "cb", "eb", "dc":
        both.toggle(first, second)

    for turn in range(300):
        zone, sensor = random.choice("abcde"), random.choice(["north", "south"])
        seconds = [random.randrange(-window, 2 * window, 10) for _ in range(8)]
        batch = [(second, measure(zone, second)) for second in seconds]
        both.post(zone, sensor, batch)
        if turn == 150:
            both.server.kill_and_restart()
        if turn % 3 == 0:
            both.post(zone, sensor, batch)  # as when the first reply was lost
        answers = [both.check_window(i * window + random.randrange(window)) for i in (-1, 0, 1)]

    for answer in answers:
        assert answer["likely_sources"] == ["b"], answer
    both.check_exports(-window, 2 * window)
    assert both.check_report(-window, 2 * window)["consistent_sources"] == ["b"]


def check_swing_without_damp(both):
    """A week in which every zone only follows the day's swing, with the default settings."""
    since, day, zones = 10 * 86_400, 86_400, "abcde"
    until = since + 7 * day
    for first, second in "ab", "bc", "be", "cd":
        both.toggle(first, second)

    def measure(second):
        return round(7000 + 1500 * math.sin(math.tau * second / day) + random.gauss(0, 30))

    for zone in zones:
        for midnight in range(since, until, day):
            seconds = range(midnight, midnight + day, 60)
            both.post(zone, "main", [(second, measure(second)) for second in seconds])

    def count_sources():
        return sum(zone["source_windows"] for zone in both.check_report(since, until)["zones"])

    assert count_sources() == 0
    both.retune(min_gain=0)
    assert count_sources() > 28  # Noise alone would name them.


def check_ties_and_settings(both):
    """Series that repeat or rise steadily make ties common, as the map and the settings change."""
    zones, since, until = ["bay-1", "bay-10", "bay-2", "x"], -100_000, -99_940

    def retune():
        steps = random.randint(3, 14)
        overlap = random.randint(3, min(steps, 5))
        both.retune(
            step_seconds=random.choice([1, 1, 2, 3]),
            window_steps=steps,
            max_lag_steps=random.randint(0, steps - overlap),
            min_overlap_steps=overlap,
            min_correlation=random.choice([0.000001, 0.5, 0.7, 1]),
            min_gain=random.choice([0, 0.000001, 0.3, 0.9, 1]),
        )

    def post():
        cycle = itertools.cycle(random.choices([0, 5_000, 5_001, 10_000], k=random.randint(2, 4)))
        values = cycle if random.random() < 0.7 else itertools.count(1_000, 100)
        batch = random.sample(list(zip(range(since, until), values)), random.choice([5, 55, 60]))
        zone, sensor = random.choice([(zone, "main") for zone in zones] + [("x", "spare")])
        both.post(zone, sensor, batch)

    def toggle():
        both.toggle(*random.sample(zones, 2))

    retune()
    for turn in range(600):
        random.choices([post, retune, toggle], [6, 1, 1])[0]()
        if turn == 300:
            both.server.kill_and_restart()
        both.check_report(*sorted(random.choices(range(since, until), k=2)))
        for second in range(since, until, 13):
            both.check_window(second)
        if turn % 10 == 0:
            both.check_exports(*sorted(random.choices(range(since, until), k=2)))

    for rule in "zero", "nearer", "both directions":
        assert both.model.ties[rule] >= 20, f"too few ties to test: {both.model.ties}"


def check_offsets(both):
    """Each sensor posts by a clock that's right, a few steps out, or many windows out."""
    zones, sensors, since, until = ["p", "q", "r"], ["main", "north", "south"], -30, 30
    errors = [0, 0, 1, -1, 2, -5, 9, 10, 11, -19, -20, -21, 3_590, 3_600, -3_600]
    clocks = list(itertools.product(zones, sensors))

    def post(zone, sensor):
        error = random.choice([both.model.offsets[zone, sensor], random.choice(errors)])
        seconds = random.sample(range(since - error, until - error), random.choice([1, 40]))
        both.post(zone, sensor, [(second, random.randint(0, 10_000)) for second in seconds])

    def answers():
        return [both.check_window(second) for second in range(since, until, 10)]

    def lags_without(zone, windows):
        lags = [lag for window in windows for lag in window["pairs"]]
        return [lag for lag in lags if zone not in (lag["first"], lag["second"])]

    for first, second in itertools.combinations(zones, 2):
        both.toggle(first, second)

    for turn in range(300):
        if turn % 30 == 0:
            step, steps = random.choice([(1, 10), (2, 5), (1, 20), (3, 7)])
            both.retune(step_seconds=step, window_steps=steps, max_lag_steps=2, min_overlap_steps=3)
            both.retune(min_gain=random.choice([0.3, 1]))
        post(*random.choice(clocks))
        before = answers()

        zone, sensor = random.choice(clocks)
        earlier = both.model.offsets[zone, sensor]
        both.set_offset(zone, sensor, random.choice(errors))
        if turn == 150:
            both.server.kill_and_restart()
        assert lags_without(zone, answers()) == lags_without(zone, before)
        if turn % 10 == 0:
            both.check_report(since, until)
            both.check_exports(since, until)
        if turn % 3 == 0:
            both.set_offset(zone, sensor, earlier)
            assert answers() == before

    for zone, sensor in clocks:
        both.set_offset(zone, sensor, 0)
    assert all(lag["correlation"] is not None for lag in answers()[3]["pairs"])


run_checks(check_noisy_damp, check_swing_without_damp, check_ties_and_settings, check_offsets)
