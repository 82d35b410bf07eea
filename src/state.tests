// The routes never break a rule in `State.rules`, so these tests do, to show that it would notice.

fn is_allowed(before: State, make_edit: fn(edit State)) -> Bool {
  var after = copy before, tx = saved_state.fake_tx("ann", Moment.epoch())
  make_edit(edit after)
  saved_state.run_rules(before, after, edit tx)
  tx.broken_rule is none
}

const at = Moment.epoch()

fn with_one_reading() -> State {
  var state = State {}
  _ = state.record("a", "main", [Reading { at, humidity: 50 }])
  state
}

test "a reading can be corrected, but not removed" {
  expect is_allowed(with_one_reading(), state => {
    _ = state.record("a", "main", [Reading { at, humidity: 60 }])
  })

  expect not is_allowed(with_one_reading(), state => {
    // This keeps the rule about revisions.
    _ = state.record("a", "main", [Reading { at, humidity: 60 }])
    state.readings.remove(("a", at, "main"))
  })
}

test "a pair is two different zones, in the order of their names" {
  expect is_allowed(State {}, state => state.add_neighbors(Pair { first: "b", second: "a" }))
  expect not is_allowed(State {}, state => state.add_neighbors(Pair { first: "a", second: "a" }))
  expect not is_allowed(State {}, state => {
    state.neighbors.insert(("b", "a"), Border {})
    state.revise_every_window()
  })
}

fn add_pairs(edit state: State, count: Int) {
  for i in 0..count { state.add_neighbors(Pair { first: "a", second: "b{i}" }) }
}

test "there are at most 1,000 pairs" {
  expect is_allowed(State {}, state => add_pairs(edit state, 1_000))
  expect not is_allowed(State {}, state => add_pairs(edit state, 1_001))
}

test "a new reading gives its window a new revision" {
  state = with_one_reading()
  expect not is_allowed(state, after => after.readings.put(("a", at, "main"), 60))
  expect not is_allowed(state, after => {
    _ = after.record("a", "main", [Reading { at: at + 3h, humidity: 60 }])  // in the next window
    after.readings.put(("b", at, "main"), 60)
  })
}

test "the window that a reading revises is the one that its offset puts it in" {
  var state = State {}
  state.set_offset("a", "main", -1)
  expect is_allowed(state, after => {
    _ = after.record("a", "main", [Reading { at, humidity: 60 }])
  })

  expect not is_allowed(state, after => {
    _ = after.record("b", "main", [Reading { at, humidity: 60 }])
    after.readings.put(("a", at, "main"), 60)
  })
}

test "a new map, setting or offset gives every window a new revision" {
  tuning = Tuning { max_lag_steps: 5 }
  expect is_allowed(State {}, state => state.retune(tuning))
  expect not is_allowed(State {}, state => state.tuning = tuning)
  expect not is_allowed(State {}, state => state.neighbors.insert(("a", "b"), Border {}))
  expect is_allowed(State {}, state => state.set_offset("a", "main", 60))
  expect not is_allowed(State {}, state => state.offsets.put(("a", "main"), 60))
}

test "a new offset changes no reading" {
  expect is_allowed(with_one_reading(), state => state.set_offset("a", "main", 60))
  expect not is_allowed(with_one_reading(), state => {
    state.set_offset("a", "main", 60)
    _ = state.record("a", "main", [Reading { at, humidity: 60 }])
  })
}

test "ignoring a sensor or bringing it back gives every window a new revision" {
  var state = State {}
  state.ignore("a", "main")
  expect is_allowed(state, after => after.ignore("a", "spare"))
  expect not is_allowed(state, after => after.ignored.insert(("a", "spare"), Ignored {}))
  expect is_allowed(state, after => { _ = after.bring_back("a", "main") })
  expect not is_allowed(state, after => after.ignored.remove(("a", "main")))
}

test "ignoring a sensor changes no reading" {
  expect is_allowed(with_one_reading(), state => state.ignore("a", "main"))
  expect not is_allowed(with_one_reading(), state => {
    state.ignore("a", "main")
    _ = state.record("a", "main", [Reading { at, humidity: 60 }])
  })
}

test "a revision is never used again" {
  state = with_one_reading()
  expect not is_allowed(state, after => after.last_revision = 0)
  expect not is_allowed(state, after => after.window_revisions.remove(at))
  expect not is_allowed(state, after => after.window_revisions.put(at, 0))
  expect not is_allowed(state, after => after.window_revisions.put(at, 2))
}

// The proofs take a series to be whatever this walk gives, so this tries every edge of its range.
test "a series has just its zone's readings in the range, in the order of their times" {
  zones: List<Name> = ["a", "a-", "a0", "b"]
  sensors: List<Name> = ["-", "main", "z".repeat(64)]
  times = [-25h, -256us, -1us, 0s, 1us, 255us, 256us, 25h].map(offset => at + offset)
  var state = State {}, keys = List<ReadingKey>()
  for zone in zones {
    for time in times {
      for sensor in sensors {
        _ = state.record(zone, sensor, [Reading { at: time, humidity: 50 }])
        keys.push((zone, time, sensor))
      }
    }
  }

  for zone in zones {
    for from in times {
      for to in times {
        expect state.series(zone, from, to).keys()
          == keys.filter(key => key.0 == zone and from <= key.1 < to)
      }
    }
  }
}
