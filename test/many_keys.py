#!/usr/bin/env python3
"""Has 80 sensors share a token, and post a day's readings with an idempotency key for each."""
import http.client
import json
import os
from concurrent.futures import ThreadPoolExecutor

from support.server import SENSOR_TOKEN, Server, timestamp


def post_minutes(sensor, minutes):
    """Posts each reading by itself, and expects the receipt for one that's new."""
    connection = http.client.HTTPConnection("127.0.0.1", int(os.environ["PORT"]), timeout=120)
    for minute in minutes:
        headers = {
            "authorization": f"Bearer {SENSOR_TOKEN}",
            "content-type": "application/json",
            "idempotency-key": f"reading-{sensor}-{minute}",
        }
        readings = [{"at": timestamp(60 * minute), "humidity": 60}]
        body = json.dumps({"sensor": f"s{sensor}", "readings": readings})
        connection.request("POST", "/zones/a/readings", body.encode(), headers)
        reply = connection.getresponse()
        answer = reply.status, reply.read()
        assert answer == (200, b'{"accepted":1,"changed":1}'), answer
    connection.close()


with Server() as server:
    with ThreadPoolExecutor(80) as pool:
        list(pool.map(lambda sensor: post_minutes(sensor, range(1_440)), range(80)))

    server.kill_and_restart()
    post_minutes(0, [1_440])

    # These are repeats. If they were carried out again, `changed` would be 0.
    for sensor in range(80):
        post_minutes(sensor, [0, 1_439])
