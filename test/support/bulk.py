"""Long series for the largest cases, whose lags are known without the model."""
import random

from .server import timestamp

LARGEST_BATCH = 5_000


def post_minutes(server, zone, values, first_minute=0):
    for at in range(0, len(values), LARGEST_BATCH):
        readings = [
            {"at": timestamp(60 * minute), "humidity": value}
            for minute, value in enumerate(values[at:at + LARGEST_BATCH], first_minute + at)
        ]
        batch = {"sensor": "s" * 64, "readings": readings}
        assert server.json("POST", f"/zones/{zone}/readings", batch)["changed"] == len(readings)


def noise(count):
    return [random.uniform(0, 100) for _ in range(count)]


def check_perfect_lags(rows, windows, steps, seconds):
    """An export has this many windows, and each fits perfectly at this lag."""
    lags = [(row["lag_steps"], row["lag_seconds"], row["correlation"]) for row in rows]
    assert lags == [(str(steps), str(seconds), "1.000000")] * windows


def check_report(server, windows, window_steps, lags):
    """`lags` has the steps by which each pair's first zone leads, in every window."""
    report = server.report(0, 60 * window_steps * windows)
    assert report["windows"] == windows and report["consistent_sources"] == [min(lags)[0]]
    assert report["pairs"] == [
        {
            "first": first,
            "second": second,
            "first_led": windows,
            "second_led": 0,
            "unjudged": 0,
            "typical_lag_seconds": 60 * lag,
        }
        for (first, second), lag in sorted(lags.items())
    ]
