"""A plain version of the rules in SPEC.md, README.md and NOTES.md. Times are seconds since 1970."""
import collections
import math
import statistics
from decimal import Decimal
from fractions import Fraction

from .server import timestamp

DEFAULT_SETTINGS = {
    "step_seconds": 60,
    "window_steps": 180,
    "max_lag_steps": 30,
    "min_overlap_steps": 30,
    "min_correlation": 0.7,
    "min_gain": 0.3,
}


def deviations(values):
    """How far each is from the mean, times their number, so that it's a whole number."""
    total = sum(values)
    return [len(values) * value - total for value in values]


def correlation(xs, ys):
    """Pearson's, worked out exactly and then cut to six places."""
    dx, dy = deviations(xs), deviations(ys)
    xy = sum(x * y for x, y in zip(dx, dy))
    size = math.isqrt(10**12 * xy * xy // (sum(x * x for x in dx) * sum(y * y for y in dy)))
    exact = Decimal(size if xy >= 0 else -size).scaleb(-6)
    assert abs(float(exact) - statistics.correlation(xs, ys)) < 1.001e-6
    return exact


def shown(seconds):
    return timestamp(seconds).replace("Z", ".000Z")


def cell(value):
    if isinstance(value, bool):
        return "true" if value else "false"
    return "" if value is None else str(value)


def is_clearly_led(zone, window):
    return any(
        lag["clear"] and zone in (lag["first"], lag["second"]) and lag["leader"] != zone
        for lag in window["pairs"]
    )


def count_leads(first, second, windows):
    lags = [lag for window in windows for lag in window["pairs"]]
    lags = [lag for lag in lags if (lag["first"], lag["second"]) == (first, second)]
    by_first, by_second = (
        [lag["lag_seconds"] for lag in lags if lag["clear"] and lag["leader"] == zone]
        for zone in (first, second)
    )
    typical = None
    if len(by_first) != len(by_second):
        more = max(by_first, by_second, key=len)
        typical = min(statistics.median_low(more), statistics.median_high(more), key=abs)
    return {
        "first": first,
        "second": second,
        "first_led": len(by_first),
        "second_led": len(by_second),
        "unjudged": sum(lag["zero_lag_correlation"] is None for lag in lags),
        "typical_lag_seconds": typical,
    }


class Model:
    def __init__(self, **settings):
        self.settings = DEFAULT_SETTINGS | settings
        self.pairs = set()  # each in the order of its names
        self.readings = collections.defaultdict(dict)  # hundredths, by zone, and sensor and time
        self.offsets = collections.Counter()  # seconds, by zone and sensor
        self.ignored = set()  # each as its zone and sensor
        self.ties = collections.Counter()  # how often each rule for ties has decided a lag

    def record(self, zone, sensor, batch):
        """Returns the time of each saved reading that's new or different afterward."""
        before = dict(self.readings[zone])
        for second, value in batch:
            self.readings[zone][sensor, second] = value
        return [second for (_, second), _ in self.readings[zone].items() - before.items()]

    def taken_at(self, zone, sensor, second):
        return second + self.offsets[zone, sensor]

    def clocks(self):
        return [
            {"zone": zone, "sensor": sensor, "offset_seconds": offset}
            for (zone, sensor), offset in sorted(self.offsets.items())
            if offset != 0
        ]

    def window_seconds(self):
        return self.settings["step_seconds"] * self.settings["window_steps"]

    def start_of(self, second):
        return second - second % self.window_seconds()

    def samples(self, zone, start):
        steps, end = collections.defaultdict(list), start + self.window_seconds()
        for (sensor, sent), value in self.readings[zone].items():
            second = self.taken_at(zone, sensor, sent)
            if start <= second < end and (zone, sensor) not in self.ignored:
                steps[(second - start) // self.settings["step_seconds"]].append(value)
        return {step: round(Fraction(sum(values), len(values))) for step, values in steps.items()}

    def correlations(self, first, second, start):
        """The correlation at each lag that has one."""
        xs, ys = self.samples(first, start), self.samples(second, start)
        limit, fits = self.settings["max_lag_steps"], {}
        for lag in range(-limit, limit + 1):
            x = [xs[step] for step in xs if step + lag in ys]
            y = [ys[step + lag] for step in xs if step + lag in ys]
            if len(x) >= self.settings["min_overlap_steps"] and len(set(x)) > 1 and len(set(y)) > 1:
                fits[lag] = correlation(x, y)
        return fits

    def best_fit(self, fits):
        if not fits:
            return None, None

        best = max(fits.values())
        tied = [lag for lag in fits if fits[lag] == best]
        nearest = [lag for lag in tied if abs(lag) == min(map(abs, tied))]
        if len(nearest) == 2:
            self.ties["both directions"] += 1
            return None, best
        if len(tied) > 1:
            self.ties["zero" if nearest == [0] else "nearer"] += 1
        return nearest[0], best

    def is_clear(self, lag, strength, at_zero, reverse):
        gain = Fraction(str(self.settings["min_gain"]))
        if not lag or strength < Decimal(str(self.settings["min_correlation"])):
            return False
        if at_zero is None:
            return gain == 0
        needed = gain * (1 - Fraction(at_zero))
        if reverse is not None and Fraction(strength) - Fraction(reverse) < needed:
            return False
        return Fraction(strength) - Fraction(at_zero) >= needed

    def lag(self, first, second, start):
        fits = self.correlations(first, second, start)
        lag, strength = self.best_fit(fits)
        reverse = max((fits[other] for other in fits if lag and other * lag < 0), default=None)
        return {
            "first": first,
            "second": second,
            "lag_steps": lag,
            "lag_seconds": None if lag is None else lag * self.settings["step_seconds"],
            "correlation": strength,
            "leader": None if not lag else first if lag > 0 else second,
            "zero_lag_correlation": fits.get(0),
            "clear": self.is_clear(lag, strength, fits.get(0), reverse),
            "reverse_correlation": reverse,
        }

    def edges(self, start):
        return {"start": shown(start), "end": shown(start + self.window_seconds())}

    def window(self, second):
        start = self.start_of(second)
        lags = [self.lag(*pair, start) for pair in sorted(self.pairs)]
        strong = Decimal(str(self.settings["min_correlation"]))
        leads = collections.defaultdict(list)
        for lag in lags:
            if lag["correlation"] is not None and lag["correlation"] >= strong:
                for zone in lag["first"], lag["second"]:
                    leads[zone].append(lag["leader"] == zone)
        clear_leaders = {lag["leader"] for lag in lags if lag["clear"]}
        sources = sorted(zone for zone in leads if all(leads[zone]) and zone in clear_leaders)
        return self.edges(start) | {"pairs": lags, "likely_sources": sources}

    def starts_between(self, since, until):
        return sorted({self.start_of(at) for at in range(since, until)})

    def export(self, first, second, since, until):
        starts = self.starts_between(since, until)
        rows = [self.lag(first, second, start) | self.edges(start) for start in starts]
        return [{name: cell(value) for name, value in row.items()} for row in rows]

    def report(self, since, until):
        """Counts the windows' answers, as a grower would by hand."""
        windows = [self.window(start) for start in self.starts_between(since, until)]
        zones = []
        for zone in sorted({zone for pair in self.pairs for zone in pair}):
            source = [window for window in windows if zone in window["likely_sources"]]
            led = [window for window in windows if is_clearly_led(zone, window)]
            zones.append({"zone": zone, "source_windows": len(source), "led_windows": len(led)})
        return {
            "windows": len(windows),
            "zones": sorted(zones, key=lambda zone: -zone["source_windows"]),
            "consistent_sources": [
                zone["zone"]
                for zone in zones
                if zone["source_windows"] >= max(3, 3 * zone["led_windows"])
            ],
            "pairs": [count_leads(*pair, windows) for pair in sorted(self.pairs)],
        }
