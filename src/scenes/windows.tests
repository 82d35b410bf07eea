// A window's answer, and which times are in it.
import server/scenarios
import ./helpers {
  changes_after, connect, grower, post_at, post_series, retune, rows_of, window_at, with_server,
}
import ./set_ups { spell_at, use_short_windows }

with scenarios

test "damp that spreads from the middle bay is traced to it" {
  with_server(() => {
    use_short_windows()
    for (first, second) in [("a", "b"), ("b", "c"), ("c", "d")] { connect(first, second) }
    for (zone, peak) in [("a", 6), ("b", 4), ("c", 5)] { _ = post_series(zone, 12, spell_at(peak)) }

    answer = window_at(each(12, 23))
    expect answer.text_at("start") == "2027-01-07T09:12:00.000Z"
    expect answer.text_at("end") == "2027-01-07T09:24:00.000Z"
    expect answer.json_at("pairs.0")
      == `{"first":"a","second":"b","lag_steps":-2,"lag_seconds":-120,"correlation":1.000000,"leader":"b","zero_lag_correlation":0.204081,"clear":true,"reverse_correlation":-0.307692}`
    expect answer.json_at("pairs.1")
      == `{"first":"b","second":"c","lag_steps":1,"lag_seconds":60,"correlation":1.000000,"leader":"b","zero_lag_correlation":0.730612,"clear":true,"reverse_correlation":0.166666}`
    expect answer.json_at("pairs.2")
      == `{"first":"c","second":"d","lag_steps":null,"lag_seconds":null,"correlation":null,"leader":null,"zero_lag_correlation":null,"clear":false,"reverse_correlation":null}`
    expect answer.json_at("likely_sources") == `["b"]`

    for outside in [11, 24] {
      expect window_at(outside).json_at("pairs.0.correlation") == "null"
    }
  })
}

test "two zones that take turns have a correlation but no leader, even from a kept answer" {
  with_server(() => {
    use_short_windows()
    connect("a", "b")
    _ = post_series("a", 0, List.filled_by(12, step => 50 + 30 * (step % 2)))
    _ = post_series("b", 0, List.filled_by(12, step => 80 - 30 * (step % 2)))
    for _ in 0..2 {
      answer = window_at(0)
      expect answer.json_at("pairs.0")
        == `{"first":"a","second":"b","lag_steps":null,"lag_seconds":null,"correlation":1.000000,"leader":null,"zero_lag_correlation":-1.000000,"clear":false,"reverse_correlation":null}`
      expect answer.json_at("likely_sources") == "[]"
    }
  })
}

test "a reading counts at its window's start, and not at its end" {
  with_server(() => {
    retune(`{"window_steps":3,"max_lag_steps":0,"min_overlap_steps":3}`)
    connect("a", "b")
    _ = post_series("a", 2, [99, 10, 20, 30, 0])
    _ = post_series("b", 2, [0, 10, 30, 20, 99])
    expect window_at(3).json_at("pairs.0.correlation") == "0.500000"
  })
}

test "any time that a reading may have has a window" {
  with_server(() => {
    connect("a", "b")
    for at in ["0001-01-01T00:00:00Z", "1969-12-31T23:59:59.999999Z", "9998-12-31T23:59:59+01:00"] {
      expect post_at("a", at).status() == 200
      expect grower().get("/windows/{at}").status() == 200
    }

    expect grower().get("/windows/9999-06-01T00:00:00Z").status() == 404
  })
}

// A sensor whose clock isn't set may send the first of these.
test "the first and last windows can be read by the start and end that a dashboard is given" {
  with_server(() => {
    retune(each(`{"window_steps":100}`, `{"window_steps":1440,"step_seconds":3600}`))
    connect("a", "b")
    at = each("0001-01-01T00:00:00Z", "9998-12-31T23:59:59.999999Z")
    expect post_at("a", at).status() == 200

    changes = changes_after("2")
    (from, to) = (changes.text_at("windows.0.start"), changes.text_at("windows.0.end"))
    answer = grower().get("/windows/{from}")
    expect answer.status() == 200 and answer.int_at("revision") == 3
    listed = grower().get("/zones/a/readings?from={from}&to={to}")
    expect listed.status() == 200 and listed.int_at("readings.size") == 1
    expect rows_of(grower().get("/neighbors/a/b/lags.csv?from={from}&to={to}"))[1..]
      == ["a,b,,{from},{to},,,,,false,"]
  })
}
