"""Runs the built server for a script, which is given its path in PROGRAM and a port in PORT."""
import csv
import datetime
import http.client
import io
import json
import os
import pathlib
import subprocess
import tempfile
import zipfile

TOKEN = "a-grower-token-for-tests"
SENSOR_TOKEN = "a-sensor-token-for-tests"


def timestamp(seconds):
    return (datetime.datetime(1970, 1, 1) + datetime.timedelta(seconds=seconds)).isoformat() + "Z"


def period(since, until):
    return f"from={timestamp(since)}&to={timestamp(until)}"


class Server:
    """Each has a folder of its own, which starts with the data in the zip `saved`, or with none."""

    def __init__(self, saved=None):
        self.folder = tempfile.TemporaryDirectory(dir=".")
        if saved:
            zipfile.ZipFile(pathlib.Path(__file__).parent / saved).extractall(self.folder.name)

    def __enter__(self):
        self.start()
        return self

    def __exit__(self, *_):
        self.process.terminate()
        assert self.process.wait(60) == 0, "the server didn't stop cleanly"
        self.folder.cleanup()

    def start(self):
        tokens = {"GROWER_TOKENS": f"ann:{TOKEN}", "SENSOR_TOKENS": f"probe:{SENSOR_TOKEN}"}
        self.process = subprocess.Popen(
            [os.path.abspath(os.environ["PROGRAM"])],
            cwd=self.folder.name,
            env=os.environ | tokens,
            stdout=subprocess.PIPE,
        )
        assert self.process.stdout.readline(), "the server didn't start"

    def kill_and_restart(self):
        self.process.kill()
        self.process.wait()
        self.start()

    def call(self, method, path, body=None):
        """Returns the reply's body, and fails unless its status is a 2xx."""
        connection = http.client.HTTPConnection("127.0.0.1", int(os.environ["PORT"]), timeout=120)
        headers = {"authorization": f"Bearer {TOKEN}", "content-type": "application/json"}
        connection.request(method, path, None if body is None else json.dumps(body), headers)
        reply = connection.getresponse()
        content = reply.read()
        connection.close()
        assert 200 <= reply.status < 300, (method, path, reply.status, content)
        return content

    def json(self, method, path, body=None):
        return json.loads(self.call(method, path, body))

    def export(self, first, second, since, until):
        """A pair's lag table, with each row's cells by the names of their columns."""
        sheet = self.call("GET", f"/neighbors/{first}/{second}/lags.csv?{period(since, until)}")
        return list(csv.DictReader(io.StringIO(sheet.decode("utf-8-sig"))))

    def report(self, since, until):
        return self.json("GET", f"/sources?{period(since, until)}")
