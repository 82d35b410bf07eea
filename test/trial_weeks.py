#!/usr/bin/env python3
"""Lifelike weeks of readings, with the default settings, the day's swing and noise."""
import math
import random

from support.both import run_checks

DAY, WEEK = 86_400, 7 * 86_400


def post(both, zone, sensor, seconds, extra):
    """`extra` gives the hundredths that the sensor reads above the day's swing at a time."""
    def measure(second):
        swing = 7000 + 1000 * math.sin(math.tau * second / DAY)
        return round(random.gauss(swing + extra(second), 20))

    for first in range(0, len(seconds), 720):
        both.post(zone, sensor, [(second, measure(second)) for second in seconds[first:][:720]])


def misting(delay):
    """It's large beside the swing, so that noise decides between the true lag and its echo."""
    return lambda second: 1800 * math.sin(math.tau * (second - delay) / 1_800)


def bursts(delay):
    """The zone is damp for half of every 40 minutes, and dry for the rest."""
    return lambda second: 1800 * max(0, math.sin(math.tau * (second - delay) / 2_400))


def count_sources(both):
    zones = both.check_report(0, WEEK)["zones"]
    return {zone["zone"]: zone["source_windows"] for zone in zones}


def check_timer(both):
    """Zone a is misted every 30 minutes, and b follows 5 minutes later."""
    both.toggle("a", "b")
    for zone, delay in ("a", 0), ("b", 300):
        post(both, zone, "main", range(0, WEEK, 60), misting(delay))

    assert count_sources(both) == {"a": 0, "b": 0}
    both.retune(min_gain=0)
    assert count_sources(both)["b"] > 0
    both.retune(min_gain=0.3, max_lag_steps=14)
    assert count_sources(both) == {"a": 56, "b": 0}


def check_middle_bay(both):
    """README.md's example: a is misted every 40 minutes, b is 15 behind, and c is 5 behind b."""
    both.toggle("a", "b")
    both.toggle("b", "c")
    for zone, delay in ("a", 0), ("b", 900), ("c", 1_200):
        post(both, zone, "main", range(0, WEEK, 60), bursts(delay))

    assert both.check_report(0, WEEK)["consistent_sources"] == ["b"]
    both.retune(max_lag_steps=19)
    assert both.check_report(0, WEEK)["consistent_sources"] == ["a"]


def check_probes_in_turn(both):
    """Each zone's probes read 2 points low, true and 2 points high, and there's no damp."""
    both.toggle("a", "b")
    for zone, turn in ("a", 0), ("b", 1):
        for probe in range(3):
            seconds = range(60 * ((probe - turn) % 3), WEEK, 180)
            post(both, zone, f"p{probe}", seconds, lambda _: 200 * (probe - 1))

    assert count_sources(both) == {"a": 0, "b": 0}
    both.retune(min_gain=0)
    assert sum(count_sources(both).values()) == 56


run_checks(check_timer, check_middle_bay, check_probes_in_turn)
