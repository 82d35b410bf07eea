#!/usr/bin/env python3
"""Has 80 sensors share a token, and post a day's readings with an idempotency key for each."""
import asyncio
import json
import os

from support.server import SENSOR_TOKEN, Server, timestamp


async def post_minutes(sensor, minutes):
    """Posts each reading by itself, and expects the receipt for one that's new."""
    # With http.client and threads, this script takes three times as long.
    replies, requests = await asyncio.open_connection("127.0.0.1", int(os.environ["PORT"]))
    for minute in minutes:
        readings = [{"at": timestamp(60 * minute), "humidity": 60}]
        body = json.dumps({"sensor": f"s{sensor}", "readings": readings})
        requests.write(
            "POST /zones/a/readings HTTP/1.1\r\nhost: 127.0.0.1\r\n"
            f"authorization: Bearer {SENSOR_TOKEN}\r\nidempotency-key: {sensor}-{minute}\r\n"
            f"content-type: application/json\r\ncontent-length: {len(body)}\r\n\r\n{body}".encode()
        )
        head, receipt = await replies.readuntil(b"\r\n\r\n"), await replies.readuntil(b"}")
        assert head.startswith(b"HTTP/1.1 200"), (head, receipt)
        assert receipt == b'{"accepted":1,"changed":1}', receipt
    requests.close()


async def post_from_each_sensor(minutes):
    await asyncio.gather(*(post_minutes(sensor, minutes) for sensor in range(80)))


with Server() as server:
    asyncio.run(post_from_each_sensor(range(1_440)))
    server.kill_and_restart()
    asyncio.run(post_from_each_sensor([1_440]))

    # These are repeats. If they were carried out again, `changed` would be 0.
    asyncio.run(post_from_each_sensor([0, 1_439]))
