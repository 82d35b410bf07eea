#!/usr/bin/env python3
"""Compares the built server with a plain version of its rules, written in Python.

Noisy readings arrive late, out of order and corrected. Answers are read between the batches, so
that a stale one would show, and the server is killed along the way.
"""
import csv
import io
import math
import random
import statistics
from fractions import Fraction

from support.server import Server, timestamp

STEP, STEPS, MAX_LAG, MIN_OVERLAP, STRONG = 30, 40, 6, 12, 0.7
WINDOW = STEP * STEPS
STARTS = [-WINDOW, 0, WINDOW]  # in seconds since 1970
DELAYS = {"a": 3, "b": 0, "c": 2, "d": 7}  # The damp starts in b, and never reaches e.
PAIRS = [("a", "b"), ("b", "c"), ("b", "e"), ("c", "d")]

saved = {}  # hundredths of a percent, by zone, sensor and second


def samples(zone, start):
    steps = {}
    for (each, _, second), value in saved.items():
        if each == zone and start <= second < start + WINDOW:
            steps.setdefault((second - start) // STEP, []).append(value)
    return {step: round(Fraction(sum(values), len(values))) for step, values in steps.items()}


def best_fit(first, second, start):
    xs, ys = samples(first, start), samples(second, start)
    fits = {}
    for lag in range(-MAX_LAG, MAX_LAG + 1):
        x = [xs[step] for step in xs if step + lag in ys]
        y = [ys[step + lag] for step in xs if step + lag in ys]
        if len(x) >= MIN_OVERLAP and len(set(x)) > 1 and len(set(y)) > 1:
            fits[lag] = statistics.correlation(x, y)
    return max(fits.items(), key=lambda fit: fit[1], default=(None, None))


def likely_sources(fits):
    leads = {}
    for (first, second), (lag, correlation) in fits.items():
        if correlation is not None and correlation >= STRONG:
            leads.setdefault(first, []).append(lag > 0)
            leads.setdefault(second, []).append(lag < 0)
    return sorted(zone for zone in leads if all(leads[zone]))


def check_fit(lag, correlation, expected):
    assert lag == expected[0], (lag, expected)
    if lag is None:
        assert correlation is None
    else:
        assert abs(correlation - expected[1]) < 1.001e-6, (correlation, expected)


def check_window(server, start):
    answer = server.json("GET", f"/windows/{timestamp(start + random.randrange(WINDOW))}")
    fits = {pair: best_fit(*pair, start) for pair in PAIRS}
    assert [(pair["first"], pair["second"]) for pair in answer["pairs"]] == PAIRS
    for pair, expected in zip(answer["pairs"], fits.values()):
        check_fit(pair["lag_steps"], pair["correlation"], expected)
    assert answer["likely_sources"] == likely_sources(fits)
    return answer


def check_export(server, first, second):
    period = f"from={timestamp(STARTS[0])}&to={timestamp(STARTS[-1] + WINDOW)}"
    sheet = server.call("GET", f"/neighbors/{first}/{second}/lags.csv?{period}").decode("utf-8-sig")
    for start, row in zip(STARTS, csv.DictReader(io.StringIO(sheet)), strict=True):
        check_fit(int(row["lag_steps"]), float(row["correlation"]), best_fit(first, second, start))


def measure(zone, second):
    damp = math.sin((second / STEP - DELAYS[zone]) / 3) if zone in DELAYS else 0
    return round(7000 + 2000 * damp) + random.randint(-150, 150)


random.seed(1)
with Server() as server:
    server.json("PATCH", "/settings", {
        "step_seconds": STEP,
        "window_steps": STEPS,
        "max_lag_steps": MAX_LAG,
        "min_overlap_steps": MIN_OVERLAP,
    })
    for first, second in PAIRS:
        server.call("PUT", f"/neighbors/{second}/{first}")

    for turn in range(300):
        zone, sensor = random.choice("abcde"), random.choice(["north", "south"])
        seconds = [random.randrange(STARTS[0], STARTS[-1] + WINDOW, 10) for _ in range(8)]
        batch = [(second, measure(zone, second)) for second in seconds]
        readings = [{"at": timestamp(second), "humidity": value / 100} for second, value in batch]
        server.json("POST", f"/zones/{zone}/readings", {"sensor": sensor, "readings": readings})
        saved.update({(zone, sensor, second): value for second, value in batch})
        if turn == 150:
            server.kill_and_restart()
        answers = [check_window(server, start) for start in STARTS]

    for answer in answers:
        assert answer["likely_sources"] == ["b"], answer
    for first, second in PAIRS:
        check_export(server, first, second)
        check_export(server, second, first)
