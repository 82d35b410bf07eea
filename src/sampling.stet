// Turns a zone's saved readings into a window's samples.
part proofs/sampling

import ./clocks { corrected, span_sent }
import ./series { Time }
import ./state { same_inputs_have_same_readings, ReadingKey, Readings, State }
import ./windows { Grid, mean_of, Sample, Sampler, Samples, Window }

// One step of the window that begins at `start`.
spec data Slot { grid: Grid, start: Moment, step: Int }

spec fn Slot.has(self, key: ReadingKey) -> Bool { @grid.is_in_step(@start, @step, key.1) }

spec fn Slot.sum(self, readings: Readings) -> Int {
  readings.entry_list().sum(row => if @has(row.key) { row.value.units } else { 0 })
}

spec fn Slot.count(self, readings: Readings) -> Int {
  readings.entry_list().sum(row => if @has(row.key) { 1 } else { 0 })
}

spec fn Slot.mean(self, readings: Readings) -> Sample? {
  mean = try mean_of(@sum(readings), @count(readings))
  if 0 <= mean <= 10_000 { mean } else { none }
}

// The mean of a zone's saved readings in each step of a window.
pub spec fn samples_of(state: State, zone: Text, window: Window) -> Samples? {
  readings = try state.readings_in(zone, window)
  grid = state.tuning.grid()
  range_list(0, grid.window_steps)
    .map(step => Slot { grid, start: window.start, step }.mean(readings))
}

// Only the window's own readings are used, so a late reading can't change another window's answer.
pub fn samples_in(state: State, zone: Str, window: Window) -> Samples {
  claim samples_of(state, zone, window) == result

  grid = state.tuning.grid()
  var sampler = Sampler(grid, window)
  offsets = state.offsets_in(zone)
  span = span_sent(window, offsets.values())
  rows = state.series(zone, span.start, span.end)
  spec all = rows.rows_left()
  spec var left = all
  for row in rows {
    invariant every key: ReadingKey { left.get(key) == _rest.rows_left().get(key) }

    // Each step's totals are those of the readings that have been taken from `left`.
    invariant every step, total in sampler.steps {
      slot = Slot { grid, start: window.start, step }
      total.sum + slot.sum(left) == slot.sum(all)
        and total.count + slot.count(left) == slot.count(all)
    }

    prove left.get(row.key()) == row.value()
    (_, sent, sensor) = row.key()
    at = corrected(sent, offsets.get(sensor) else 0)
    if window.contains(at) { sampler.add(at, row.value()) }
    spec left = left.without(row.key())
  }

  // Nothing is left, so the totals are those of all the readings.
  prove every key: ReadingKey { left.get(key) is none }
  prove if left.size() > 0 { left.get(left.entry_list()[0].key) is not none }
  prove state.readings_in(zone, window) is some(found) and identical(found, all)

  samples = sampler.samples()
  prove every step, sample in samples {
    sample == Slot { grid, start: window.start, step }.mean(all)
  }

  samples
}
