// The settings that growers can change, which decide how every window is worked out.
import json { Json }
import ./correlation { Correlation }
import ./lags { MaxLag, Search }
import ./sources { Gain, Thresholds }
import ./windows { Grid, StepSeconds, WindowSteps }

pub type MinCorrelation = Correlation where it > 0

// Saved data relies on these defaults, so they have to stay as they are.
pub data Tuning is Json {
  step_seconds: StepSeconds = 60,
  window_steps: WindowSteps = 180,
  max_lag_steps: MaxLag = 30,
  min_overlap_steps: WindowSteps = 30,
  min_correlation: MinCorrelation = 0.7,
  min_gain: Gain = 0.3,
}
  where max_lag_steps + min_overlap_steps <= window_steps,
    "max_lag_steps and min_overlap_steps can't add up to more than window_steps"

pub fn Tuning.grid(self) -> Grid {
  claim result.step_seconds == @step_seconds and result.window_steps == @window_steps

  Grid { step_seconds: @step_seconds, window_steps: @window_steps }
}

pub fn Tuning.search(self) -> Search {
  Search { max_lag: @max_lag_steps, min_overlap: @min_overlap_steps }
}

pub fn Tuning.thresholds(self) -> Thresholds {
  claim result.min_correlation == @min_correlation and result.min_gain == @min_gain

  Thresholds { min_correlation: @min_correlation, min_gain: @min_gain }
}
