// An answer is kept until it's out of date, and is never served after that.
import tasks
import server/scenarios
import ./helpers {
  connect, get_series, grower, is_worked_out, minute, post_from, post_series, retune, revisions,
  Sent, verdict, window_at, with_server,
}
import ./set_ups { set_up_leader, spell_at, use_short_windows }

with scenarios

test "a window's revision rises with its own readings, the map and the settings" {
  with_server(() => {
    expect revisions() == [0, 0]
    use_short_windows()
    connect("a", "b")
    expect revisions() == [2, 2]
    _ = post_series("a", 11, [50])
    expect revisions() == [3, 2]

    // None of these changes anything.
    _ = post_series("a", 11, [50])
    connect("b", "a")
    use_short_windows()
    expect revisions() == [3, 2]

    _ = grower().delete("/neighbors/a/b")
    expect revisions() == [4, 4]
  })
}

test "an answer is kept until a reading lands in its own window" {
  with_server(() => {
    set_up_leader()
    expect is_worked_out(0) and is_worked_out(12)
    expect not is_worked_out(0) and not is_worked_out(11)

    _ = post_series("b", 12, [50])
    expect not is_worked_out(0) and is_worked_out(12)

    _ = post_series("b", 0, spell_at(3))
    expect is_worked_out(0) and not is_worked_out(12)
    expect verdict().lag == -1 and verdict().sources == ["b"]
  })
}

test "a batch that corrects itself changes nothing when it's sent again" {
  with_server(() => {
    set_up_leader()
    sent = [Sent { at: minute(0), humidity: 99 }, Sent { at: minute(0), humidity: 55 }]
    first = post_from("b", "main", sent)
    expect is_worked_out(0)
    dashboard = grower().stream("/events")
    expect dashboard.next(2s).header("event") == "changed"

    expect post_from("b", "main", sent).body == `{"accepted":2,"changed":0}`
    expect not is_worked_out(0) and dashboard.read_for(5s).is_empty()
    expect first.body == `{"accepted":2,"changed":1}`
    expect get_series("b", 0, 1).json_at("readings.0.humidity") == "55.00"
  })
}

test "a kept answer isn't served after the map or the settings change" {
  with_server(() => {
    set_up_leader()
    expect verdict().lag == 2
    retune(`{"max_lag_steps":1}`)
    expect verdict().lag == 1
    _ = grower().delete("/neighbors/a/b")
    expect window_at(0).json_at("pairs") == "[]"
  })
}

test "a reading that came while windows had another length isn't missed when they change back" {
  with_server(() => {
    set_up_leader()
    expect verdict().lag == 2
    retune(`{"window_steps":7}`)
    _ = post_series("b", 7, [0, 100, 0, 100, 0])  // These are now in the window at minute 6.
    use_short_windows()
    expect window_at(0).json_at("pairs.0.correlation") != "1.000000"
  })
}

test "a late reading isn't hidden by an answer that was being worked out as it came" {
  with_server(() => {
    set_up_leader()
    simulate(only: [], () => {
      _ = tasks.map_index(3, i => {
        if i > 0 {
          expect verdict().lag is some(2 | -1)
        } else {
          expect post_series("b", 0, spell_at(3)).status() == 200
          expect verdict().lag == -1
        }
      })
    })

    expect verdict().lag == -1
  })
}

test "a lower limit isn't hidden by an answer that was being worked out as it was set" {
  with_server(() => {
    set_up_leader()
    simulate(only: [], () => {
      _ = tasks.map_index(3, i => {
        if i > 0 {
          expect verdict().lag is some(2 | 1)
        } else {
          retune(`{"max_lag_steps":1}`)
          expect verdict().lag == 1
        }
      })
    })

    expect verdict().lag == 1
  })
}

test "a window's parts may arrive at once and in any order, while it's being read" {
  with_server(() => {
    use_short_windows()
    connect("a", "b")
    simulate(only: [], () => {
      _ = tasks.map_index(4, i => {
        (zone, values) = if i < 2 { ("a", spell_at(4)) } else { ("b", spell_at(6)) }
        first = 6 * (i % 2)
        expect post_series(zone, first, values[first..first + 6]).int_at("changed") == 6
        expect window_at(0).status() == 200
      })
    })

    expect window_at(0).json_at("pairs.0")
      == `{"first":"a","second":"b","lag_steps":2,"lag_seconds":120,"correlation":1.000000,"leader":"a","zero_lag_correlation":0.204081,"clear":true,"reverse_correlation":-0.307692}`
  })
}

test "whatever fails, the answer is the one for the readings that were saved" {
  with_server(() => {
    set_up_leader()
    expect verdict().lag == 2
    reply = simulate(() => post_series("b", 0, spell_at(3)))
    is_saved = get_series("b", 3, 4).json_at("readings.0.humidity") == "90.00"
    expect is_saved or reply.end is not :status(200)
    expect verdict().lag == if is_saved { -1 } else { 2 }
  })
}
