// Turns a zone's saved readings into a window's samples.
part proofs/sampling

import ./clocks { corrected, Span, spans_sent }
import ./sensors { Sensors }
import ./series { ReadingTime, Time }
import ./state { same_inputs_have_same_readings, ReadingKey, Readings, State }
import ./windows { Grid, mean_of, Sample, Sampler, Samples, Window }

// One step of a zone's window that begins at `start`.
data Slot { state: State, zone: Text, start: Moment, step: Int }

spec fn Slot.has(self, key: ReadingKey) -> Bool {
  at = corrected(key.1, @state.offset(@zone, key.2))
  not @state.ignores(@zone, key.2) and @state.tuning.grid().is_in_step(@start, @step, at)
}

spec fn Slot.sum(self, readings: Readings) -> Int {
  readings.entry_list().sum(row => if @has(row.key) { row.value.units } else { 0 })
}

spec fn Slot.count(self, readings: Readings) -> Int {
  readings.entry_list().sum(row => if @has(row.key) { 1 } else { 0 })
}

spec data Totals { sum: Int, count: Int }

// The totals of this step's readings, of those that the store finds in these spans.
spec fn Slot.totals(self, spans: [Span]) -> Totals? {
  last = spans.last() else return Totals { sum: 0, count: 0 }
  earlier = try @totals(spans[..spans.size - 1])
  readings = try @state.readings_in(@zone, last)
  Totals { sum: earlier.sum + @sum(readings), count: earlier.count + @count(readings) }
}

spec fn Slot.mean(self, spans: [Span]) -> Sample? {
  totals = try @totals(spans)
  mean = try mean_of(totals.sum, totals.count)
  if 0 <= mean <= 10_000 { mean } else { none }
}

// It's only none if these calls wouldn't return. See `State.series_if_it_returns`.
fn spans_for(state: State, zone: Str, window: Window) -> List<Span>? {
  spans_sent(window, state.sensors_in(zone).offsets_in_use())
}

// The mean of a zone's saved readings in each step of a window, by their corrected times, without
// those of its ignored sensors.
pub spec fn samples_of(state: State, zone: Text, window: Window) -> Samples? {
  spans = try spans_for(state, zone, window)
  if any span in spans { state.readings_in(zone, span) is none } { return none }
  range_list(0, state.tuning.window_steps)
    .map(step => Slot { state, zone, start: window.start, step }.mean(spans))
}

// Only the window's own readings are used, so a late reading can't change another window's answer.
pub fn samples_in(state: State, zone: Str, window: Window) -> Samples {
  claim samples_of(state, zone, window) == result

  var sampler = Sampler(state.tuning.grid(), window)
  sensors = state.sensors_in(zone)
  spans = spans_sent(window, sensors.offsets_in_use())
  for done, span in spans {
    // The sampler stays on this window, and only its totals change.
    invariant sampler.grid == state.tuning.grid() and sampler.start == window.start

    // Each step's totals are those of the spans so far.
    invariant every step, total in sampler.steps {
      Slot { state, zone, start: window.start, step }.totals(spans[..done]) is some(totals)
        and total.sum == totals.sum
        and total.count == totals.count
    }

    add_span(edit sampler, state, zone, sensors, span)
  }

  sampler.samples()
}

// Adds the readings that were sent with times in `span`, if they count in the sampler's window.
fn add_span(edit sampler: Sampler, state: State, zone: Str, sensors: Sensors, span: Span) {
  proved require sampler.grid == state.tuning.grid()
  proved require every sensor: Text { sensors.counting(sensor) == state.counting(zone, sensor) }

  claim sampler.grid == old sampler.grid and sampler.start == old sampler.start
  claim state.readings_in(zone, span) is some(found) and every step, total in sampler.steps {
    slot = Slot { state, zone, start: sampler.start, step }
    total.sum == (old sampler).steps[step].sum + slot.sum(found)
      and total.count == (old sampler).steps[step].count + slot.count(found)
  }

  rows = state.series(zone, span.start, span.end)
  spec all = rows.rows_left()
  spec var left = all
  for row in rows {
    invariant sampler.grid == old sampler.grid and sampler.start == old sampler.start
    invariant every key: ReadingKey { left.get(key) == _rest.rows_left().get(key) }

    // Each step has gained the readings that have been taken from `left`.
    invariant every step, total in sampler.steps {
      slot = Slot { state, zone, start: sampler.start, step }
      total.sum + slot.sum(left) == (old sampler).steps[step].sum + slot.sum(all)
        and total.count + slot.count(left) == (old sampler).steps[step].count + slot.count(all)
    }

    prove left.get(row.key()) == row.value()
    (_, sent, sensor) = row.key()
    if sensors.counting(sensor) is :with_offset(offset) {
      sampler.add(corrected(sent, offset), row.value())
    }

    spec left = left.without(row.key())
  }

  // Nothing is left, so it has gained all of them.
  prove every key: ReadingKey { left.get(key) is none }
  prove if left.size() > 0 { left.get(left.entry_list()[0].key) is not none }
  prove state.readings_in(zone, span) is some(found) and identical(found, all)
}
