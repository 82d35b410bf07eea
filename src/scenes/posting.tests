// Posting readings.
import json
import tasks
import server/scenarios { kill, start }
import ./helpers {
  each_minute, get_series, items_of, last_revision, post_from, post_series, sensor, with_server,
}
import ./set_ups { use_ten_minute_windows }

with scenarios

test "readings survive a crash, and a batch that's sent again changes nothing" {
  with_server(() => {
    expect post_series("a", 0, [50, 60]).body == `{"accepted":2,"changed":2}`
    kill()
    start([])
    expect post_series("a", 0, [50, 60]).body == `{"accepted":2,"changed":0}`
    expect post_series("a", 0, [50, 61]).body == `{"accepted":2,"changed":1}`
  })
}

test "two sensors in a zone can report the same moment" {
  with_server(() => {
    for name in ["north", "south"] {
      expect post_from("a", name, each_minute(0, [50])).int_at("changed") == 1
    }

    expect get_series("a", 0, 1).int_at("readings.size") == 2
  })
}

test "a half is rounded to the even side, and neither that value nor an empty batch is a change" {
  with_server(() => {
    use_ten_minute_windows()
    first = `{"at":"2027-01-07T09:00:00Z","humidity":50.125}`
    second = `{"at":"2027-01-07T09:01:00Z","humidity":50.375}`
    halves = "\{\"readings\":[{first},{second}]}"
    expect sensor().post("/zones/a/readings", halves).status() == 200
    expect items_of(get_series("a", 0, 2), "readings", ["humidity"]) == ["50.12", "50.38"]

    seen = last_revision()
    rounded = halves.replace("50.125", "50.12").replace("50.375", "50.38")
    expect sensor().post("/zones/a/readings", rounded).body == `{"accepted":2,"changed":0}`
    empty = post_series("a", 0, [])
    expect empty.status() == 200 and empty.body == `{"accepted":0,"changed":0}`
    expect last_revision() == seen
  })
}

test "a post that's repeated with its key gets its first reply for a day" {
  with_server(() => {
    keyed = sensor().with_header("idempotency-key", "first-reading")
    batch = json.object().put("readings", each_minute(0, [50])).finish()
    expect keyed.post("/zones/a/readings", batch).int_at("changed") == 1
    scenarios.wait(24h - 1m)
    expect keyed.post("/zones/a/readings", batch).int_at("changed") == 1
  })
}

test "a batch with a bad reading is refused whole" {
  with_server(() => {
    good = `{"at":"2027-01-07T09:00:00Z","humidity":50}`
    for bad in [
      `{"at":"2027-01-07T09:01:00Z","humidity":100.01}`,
      `{"at":"2027-01-07T09:01:00Z","humidity":-1}`,
      `{"at":"2027-01-07T09:01:00Z"}`,
      `{"at":"yesterday","humidity":50}`,
      `{"at":"0000-12-31T23:59:59Z","humidity":50}`,
      `{"at":"9999-01-01T00:00:00Z","humidity":50}`,
    ] {
      expect sensor().post("/zones/a/readings", "\{\"readings\":[{good},{bad}]}").status() == 400
    }

    expect post_series("Bay", 0, [50]).status() == 404
    expect post_series("a", 0, List.filled(5_001, 50)).status() == 400
    expect post_series("a", 0, [50]).int_at("changed") == 1
  })
}

// This runs many times, each with a different crash, power loss or disk fault.
test "whatever fails, an accepted batch is kept, and no batch is kept in part" {
  with_server(() => {
    replies = simulate(() => tasks.map_index(2, i => post_series("a", 10 * i, [50, 51, 52])))
    for i, reply in replies {
      saved = get_series("a", 10 * i, 10 * i + 10).int_at("readings.size")
      expect saved == 3 or (saved == 0 and reply.end is not :status(200))
    }
  })
}
