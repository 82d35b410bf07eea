"""The built server and the model, side by side."""
import json
import random
from decimal import Decimal

from .model import Model
from .server import Server, timestamp


class Both:
    """Does everything to the server and the model, and expects the same of each."""

    def __init__(self, server):
        self.server, self.model = server, Model()
        self.seen = 0  # the last revision that a dashboard has heard of
        assert server.json("GET", "/settings") == self.model.settings

    def check_changes(self, everything=False, starts=()):
        """A dashboard is told of just what the last request changed."""
        changes = self.server.json("GET", f"/changes?after={self.seen}")
        assert changes["all"] == everything and not changes["more"], changes
        told = sorted((window["start"], window["end"]) for window in changes["windows"])
        expected = [tuple(self.model.edges(start).values()) for start in sorted(starts)]
        assert told == expected, (told, expected)
        assert (changes["revision"] != self.seen) == bool(everything or starts), changes
        self.seen = changes["revision"]

    def retune(self, **settings):
        self.server.json("PATCH", "/settings", settings)
        self.check_changes(everything=self.model.settings | settings != self.model.settings)
        self.model.settings.update(settings)

    def toggle(self, first, second):
        pair = min(first, second), max(first, second)
        method = "DELETE" if pair in self.model.pairs else "PUT"
        self.server.call(method, f"/neighbors/{first}/{second}")
        self.model.pairs ^= {pair}
        self.check_changes(everything=True)

    def set_offset(self, zone, sensor, offset):
        self.server.call("PUT", f"/zones/{zone}/sensors/{sensor}/clock", {"offset_seconds": offset})
        self.check_changes(everything=self.model.offsets[zone, sensor] != offset)
        self.model.offsets[zone, sensor] = offset
        assert self.server.json("GET", "/clocks") == {"clocks": self.model.clocks()}

    def toggle_ignored(self, zone, sensor):
        method = "DELETE" if (zone, sensor) in self.model.ignored else "PUT"
        self.server.call(method, f"/zones/{zone}/sensors/{sensor}/ignored")
        self.model.ignored ^= {(zone, sensor)}
        self.check_changes(everything=True)
        listed = self.server.json("GET", "/ignored")["sensors"]
        assert [(row["zone"], row["sensor"]) for row in listed] == sorted(self.model.ignored)

    def post(self, zone, sensor, batch):
        readings = [{"at": timestamp(second), "humidity": value / 100} for second, value in batch]
        body = {"sensor": sensor, "readings": readings}
        receipt = self.server.json("POST", f"/zones/{zone}/readings", body)
        changed = self.model.record(zone, sensor, batch)
        assert receipt == {"accepted": len(batch), "changed": len(changed)}
        taken = [self.model.taken_at(zone, sensor, second) for second in changed]
        self.check_changes(starts={self.model.start_of(second) for second in taken})

    def check_window(self, second):
        reply = self.server.call("GET", f"/windows/{timestamp(second)}")
        answer, expected = json.loads(reply, parse_float=Decimal), self.model.window(second)
        del answer["revision"]
        assert answer == expected, (self.model.settings, answer, expected)
        return answer

    def check_exports(self, since, until):
        for pair in sorted(self.model.pairs):
            for first, second in pair, pair[::-1]:
                rows = self.server.export(first, second, since, until)
                expected = self.model.export(first, second, since, until)
                assert rows == expected, (self.model.settings, rows, expected)

    def check_report(self, since, until):
        report = self.server.report(since, until)
        expected = self.model.report(since, until) | {"revision": self.seen}
        assert report == expected, (self.model.settings, report, expected)
        return report


def run_checks(*checks):
    """Gives each a new server and model, and the same random numbers whatever ran before it."""
    for check in checks:
        random.seed(1)
        with Server() as server:
            check(Both(server))
