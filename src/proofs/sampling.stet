// Why a window's samples depend on nothing but which of the zone's sensors count, their offsets,
// and their readings in the window.
part of sampling

pub proof fn same_inputs_give_same_samples(one: State, other: State, zone: Text, window: Window) {
  require one.agrees_on_zone(other, zone, window.start)

  claim if samples_of(one, zone, window) is some(ones)
      and samples_of(other, zone, window) is some(others) {
    ones == others
  }

  same_offsets_give_same_spans(one, other, zone, window)
  if spans_for(one, zone, window) is some(spans)
      and samples_of(one, zone, window) is not none
      and samples_of(other, zone, window) is not none {
    prove every step in 0..one.tuning.window_steps {
      Slot { state: one, zone, start: window.start, step }.totals(spans)
        == Slot { state: other, zone, start: window.start, step }.totals(spans)
    } by {
      same_totals_in_spans(one, other, zone, window.start, step, spans)
    }
  }
}

proof fn same_offsets_give_same_spans(one: State, other: State, zone: Text, window: Window) {
  require one.agrees_on_sensors(other, zone)

  claim if spans_for(one, zone, window) is some(ones)
      and spans_for(other, zone, window) is some(others) {
    identical(ones, others)
  }

  if spans_for(one, zone, window) is not none and spans_for(other, zone, window) is not none {
    same_members_sorted(
      one.sensors_in(zone).offsets_in_use(),
      other.sensors_in(zone).offsets_in_use(),
      (a, b) => a > b,
    )
  }
}

// Each step lies inside the window, where both states have the same readings.
proof fn same_totals_in_spans(
  one: State,
  other: State,
  zone: Text,
  start: Moment,
  step: Int,
  spans: [Span],
) {
  spec in_one = Slot { state: one, zone, start, step }
  spec in_other = Slot { state: other, zone, start, step }

  require one.agrees_on_zone(other, zone, start)
  require 0 <= step < one.tuning.window_steps
  require every span in spans {
    one.readings_in(zone, span) is not none and other.readings_in(zone, span) is not none
  }

  claim in_one.totals(spans) == in_other.totals(spans)

  decreases spans.size

  if spans.last() is some(last)
      and one.readings_in(zone, last) is some(ones)
      and other.readings_in(zone, last) is some(others) {
    same_totals_in_spans(one, other, zone, start, step, spans[..spans.size - 1])
    same_inputs_have_same_readings(one, other, zone, start, last)
    same_totals(in_one, in_other, ones, others)
  }
}

// A slot's totals don't depend on the readings outside it, or on the order that they're kept in.
proof fn same_totals(slot: Slot, twin: Slot, one: Readings, other: Readings) {
  require every key: ReadingKey { slot.has(key) == twin.has(key) }
  require every key: ReadingKey {
    if slot.has(key) { one.get(key) == other.get(key) }
  }

  claim slot.sum(one) == twin.sum(other) and slot.count(one) == twin.count(other)
  decreases one.size() + other.size()

  if one.size() > 0 {
    key = one.entry_list()[0].key
    same_totals(slot, twin, one.without(key), other.without(key))
  } else if other.size() > 0 {
    key = other.entry_list()[0].key
    same_totals(slot, twin, one.without(key), other.without(key))
  }
}

// An offset neither loses a reading nor counts it twice: its window asks the store for it just
// once.
pub proof fn a_reading_is_in_one_span(
  state: State,
  zone: Text,
  sensor: Text,
  sent: ReadingTime,
  at: Time,
) {
  spec window = state.tuning.grid().window_of(at)

  require not state.ignores(zone, sensor)
  require window.start.micros()
    <= sent.micros() + state.offset(zone, sensor) * 1_000_000
    < window.end.micros()

  claim if spans_for(state, zone, window) is some(spans) {
    any i, span in spans {
      span.contains(sent) and every j, other in spans { j == i or not other.contains(sent) }
    }
  }
}
