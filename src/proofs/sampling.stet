// Why a window's samples depend on nothing outside the window.
part of sampling

pub proof fn same_inputs_give_same_samples(one: State, other: State, zone: Text, at: Time) {
  spec window = one.tuning.grid().window_of(at)

  require one.agrees_on(other, window)

  claim if samples_of(one, zone, window) is some(ones)
      and samples_of(other, zone, window) is some(others) {
    ones == others
  }

  // Each step lies inside the window, where both states have the same readings.
  same_inputs_have_same_readings(one, other, zone, window)
  grid = one.tuning.grid()
  if one.readings_in(zone, window) is some(ones)
      and other.readings_in(zone, window) is some(others) {
    prove every step in 0..grid.window_steps {
      slot = Slot { grid, start: window.start, step }
      slot.mean(ones) == slot.mean(others)
    } by {
      same_totals(Slot { grid, start: window.start, step }, ones, others)
    }
  }
}

// A slot's totals don't depend on the readings outside it, or on the order that they're kept in.
proof fn same_totals(slot: Slot, one: Readings, other: Readings) {
  require every key: ReadingKey {
    if slot.has(key) { one.get(key) == other.get(key) }
  }

  claim slot.sum(one) == slot.sum(other) and slot.count(one) == slot.count(other)
  decreases one.size() + other.size()

  if one.size() > 0 {
    key = one.entry_list()[0].key
    same_totals(slot, one.without(key), other.without(key))
  } else if other.size() > 0 {
    key = other.entry_list()[0].key
    same_totals(slot, one.without(key), other.without(key))
  }
}
