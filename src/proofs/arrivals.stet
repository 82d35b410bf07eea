// Why the order in which readings arrive makes no difference to what's saved.
part of state

// What `State.record` claims of one batch is also true of any number of them, one after another.
pub proof fn batches_add_up(
  start: State,
  middle: State,
  end: State,
  earlier: [Arrival],
  later: [Arrival],
) {
  require middle.has_received(earlier, start), end.has_received(later, middle)

  claim end.has_received(earlier + later, start)
}

// Whether no reading corrects another.
pub spec fn all_agree(arrivals: [Arrival]) -> Bool {
  every one in arrivals {
    every other in arrivals {
      if one.key == other.key { one.humidity == other.humidity }
    }
  }
}

// The same readings may come in any order, in any batches, and any number of times.
pub proof fn order_of_arrival_is_lost(
  start: State,
  one: State,
  other: State,
  arrivals: [Arrival],
  shuffled: [Arrival],
) {
  require one.has_received(arrivals, start), other.has_received(shuffled, start)
  require every arrival in arrivals { shuffled.has(arrival) }
  require every arrival in shuffled { arrivals.has(arrival) }
  require all_agree(arrivals)

  claim every key: ReadingKey { one.readings.row(key) == other.readings.row(key) }

  // That's what `same_inputs_give_same_answer` needs, so no answer shows the order either.
  claim if one.has_same_setup(other) {
    every window: Window { one.agrees_on(other, window) }
  }

  // Each order keeps one of the readings for a key, and they all have the same value.
  prove every key: ReadingKey { latest(arrivals, key) == latest(shuffled, key) } by {
    latest_is_one_of_them(arrivals, key)

    // The same goes for the other order.
    latest_is_one_of_them(shuffled, key)
  }
}

proof fn latest_is_one_of_them(arrivals: [Arrival], key: ReadingKey) {
  claim match latest(arrivals, key) {
    some(humidity) => any arrival in arrivals {
      arrival.key == key and arrival.humidity == humidity
    }
    none => every arrival in arrivals { arrival.key != key }
  }
}
