// How time is cut into windows, and each window into sample steps.
import ./clocks { corrected, Offset }
import ./series { Humidity, Reading, Time }

// These limits keep the work for one window to seconds.
pub const max_window_steps = 1_440
pub type StepSeconds = Int where 1 <= it <= 3_600
pub type WindowSteps = Int where 3 <= it <= max_window_steps

pub data Grid { step_seconds: StepSeconds, window_steps: WindowSteps }

pub data Window { start: Moment, end: Moment }

pub fn Window.contains(self, at: Moment) -> Bool { @start <= at < @end }

pub fn Grid.window_seconds(self) -> Int { @step_seconds * @window_steps }

// Windows follow one another from the start of 1970 in UTC, in both directions.
pub fn Grid.window_of(self, at: Time) -> Window {
  claim never panics
  claim result.start <= at < result.end
  claim result.end.micros() - result.start.micros() == @step_seconds * @window_steps * 1_000_000
  claim result.start.micros() % @window_micros() == 0

  length = @window_seconds()
  start = at.seconds().floor_div(length) * length
  Window { start: Moment.from_seconds(start), end: Moment.from_seconds(start + length) }
}

// Windows never overlap, so the one that `window_of` gives is the only one that has that time.
pub proof fn each_time_has_one_window(grid: Grid, at: Time, other: Time) {
  claim grid.window_of(other).contains(at) == (grid.window_of(other) == grid.window_of(at))
}

// A dashboard is told of a reading by its window's start and end, and the routes take a `Time`.
pub proof fn a_readings_window_can_be_asked_for(grid: Grid, reading: Reading, offset: Offset) {
  spec window = grid.window_of(corrected(reading.at, offset))
  claim Time.of(window.start) is not none and Time.of(window.end) is not none
}

pub spec fn Grid.window_micros(self) -> Int { @step_seconds * @window_steps * 1_000_000 }

// Whether these are the windows that a range touches, each once and in order.
pub spec fn Grid.are_windows_between(self, windows: [Window], from: Time, to: Time) -> Bool {
  (every time: Time {
    if from <= time < to { windows.has(@window_of(time)) }
  })
    and (every window in windows {
      Time.of(max(from, window.start)) is some(time) and time < to and window == @window_of(time)
    })
    and (every i in 1..windows.size { windows[i - 1].end == windows[i].start })
}

// The windows that have any time from `from` until just before `to`, or none if there are more than
// `limit`.
pub fn Grid.windows_between(self, from: Time, to: Time, limit: Size) -> List<Window>? {
  claim if result is some(windows) {
    @are_windows_between(windows, from, to) and windows.size <= limit
  }

  // A range is only refused if it goes on past the end of the last window that's allowed.
  claim (result is none)
    == (from < to and to.micros() > @window_of(from).start.micros() + limit * @window_micros())

  var windows = List<Window>(), at = from
  while at < to {
    invariant windows.size <= limit
    invariant if windows.is_empty() {
      at == from
    } else {
      from < to and from < at and at == windows[windows.size - 1].end and at == @window_of(at).start
    }

    invariant @window_of(at).start.micros()
      == @window_of(from).start.micros() + windows.size * @window_micros()
    invariant every time: Time {
      if from <= time < at { windows.has(@window_of(time)) }
    }

    invariant every window in windows {
      Time.of(max(from, window.start)) is some(time) and time < to and window == @window_of(time)
    }

    invariant every i in 1..windows.size { windows[i - 1].end == windows[i].start }

    if windows.size == limit { return none }
    window = @window_of(at)
    windows.push(window)
    at = Time.of(window.end) else break  // It's past the last time that there is, and so past `to`.
  }

  windows
}

// One zone's humidity at each step of a window, in hundredths of a percent. It's none for a step
// that has no reading.
pub type Sample = Int where 0 <= it <= 10_000
pub type Samples = List<Sample?> where it.size <= max_window_steps

// Whether a time is in this step of the window that starts at `start`.
pub spec fn Grid.is_in_step(self, start: Moment, step: Int, at: Moment) -> Bool {
  length = @step_seconds * 1_000_000
  step * length <= at.micros() - start.micros() < (step + 1) * length
}

// The mean of `count` readings that add up to `sum`. A half is rounded to the even side.
pub spec fn mean_of(sum: Int, count: Int) -> Int? {
  if count <= 0 { return none }
  whole = sum / count
  twice_the_rest = 2 * (sum - whole * count)
  if twice_the_rest > count or (twice_the_rest == count and whole % 2 == 1) {
    whole + 1
  } else {
    whole
  }
}

// Averages the readings in each step. Only totals are kept, so the order they come in is lost.
pub type Sampler {
  pub readonly grid: Grid,
  pub readonly start: Moment,
  pub readonly steps: List<StepTotal>,
}
  claim @steps.size == @grid.window_steps
  claim every total in @steps { 0 <= total.sum <= 10_000 * total.count }

pub data StepTotal { sum: Int = 0, count: Int = 0 }

pub fn Sampler.new(grid: Grid, window: Window) -> Sampler {
  claim result.grid == grid and result.start == window.start
  claim every total in result.steps { total.sum == 0 and total.count == 0 }

  Sampler { grid, start: window.start, steps: List.filled(grid.window_steps, StepTotal {}) }
}

// A reading from outside the window is left out.
pub fn Sampler.add(edit self, at: Moment, humidity: Humidity) {
  // The reading counts once, in the step that has its time, and in no other.
  claim @grid == old @grid and @start == old @start
  claim every step, total in @steps {
    if @grid.is_in_step(@start, step, at) {
      total.sum == (old @steps)[step].sum + humidity.units
        and total.count == (old @steps)[step].count + 1
    } else {
      total == (old @steps)[step]
    }
  }

  if at < @start { return }
  step = (at - @start) / Duration.from_seconds(@grid.step_seconds)
  if step >= @steps.size { return }
  edit total = @steps[step]
  total.sum += humidity.units
  total.count += 1
}

pub fn Sampler.samples(self) -> Samples {
  claim result.size == @steps.size
  claim every step, total in @steps { result[step] == mean_of(total.sum, total.count) }

  @steps.map(total => total.mean())
}

fn StepTotal.mean(self) -> Sample? {
  claim if @sum >= 0 and @count >= 0 { result == mean_of(@sum, @count) }

  if @count == 0 { return none }
  @sum.mul_div(1, @count, :half_even) else panic("a mean is no larger than its sum")
}
