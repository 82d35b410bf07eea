// Turns a zone's saved readings into a window's samples.
part proofs/sampling

import ./clocks { corrected, spans_sent, Offset }
import ./series { Time }
import ./state { same_inputs_have_same_readings, ReadingKey, Readings, State }
import ./windows { Grid, mean_of, Sample, Sampler, Samples, Window }

// One step of the window that begins at `start`.
spec data Slot { grid: Grid, start: Moment, step: Int }

spec fn Slot.has(self, key: ReadingKey) -> Bool { @grid.is_in_step(@start, @step, key.1) }

spec fn Slot.sum(self, readings: Readings) -> Int {
  readings.entry_list().sum(row => if @has(row.key) { row.value.units } else { 0 })
}

spec fn Slot.count(self, readings: Readings) -> Int {
  readings.entry_list().sum(row => if @has(row.key) { 1 } else { 0 })
}

spec fn Slot.mean(self, readings: Readings) -> Sample? {
  mean = try mean_of(@sum(readings), @count(readings))
  if 0 <= mean <= 10_000 { mean } else { none }
}

// The mean of a zone's saved readings in each step of a window.
pub spec fn samples_of(state: State, zone: Text, window: Window) -> Samples? {
  readings = try state.readings_in(zone, window)
  grid = state.tuning.grid()
  range_list(0, grid.window_steps)
    .map(step => Slot { grid, start: window.start, step }.mean(readings))
}

// Only the window's own readings are used, so a late reading can't change another window's answer.
pub fn samples_in(state: State, zone: Str, window: Window) -> Samples {
  claim samples_of(state, zone, window) == result

  var sampler = Sampler(state.tuning.grid(), window)
  offsets = state.offsets_in(zone)
  for span in spans_sent(window, offsets.values()) {
    for row in state.series(zone, span.start, span.end) {
      (_, sent, sensor) = row.key()
      at = corrected(sent, offsets.get(sensor) else 0)
      if window.contains(at) { sampler.add(at, row.value()) }
    }
  }

  sampler.samples()
}
