// The settings and series that several files of scenes start from.
import ./helpers { connect, post_series, retune }

// Makes windows of twelve minutes, with lags of up to three.
pub fn use_short_windows() {
  retune(`{"window_steps":12,"max_lag_steps":3,"min_overlap_steps":4}`)
}

// Twelve minutes' readings, with a damp spell that peaks in this one.
pub fn spell_at(peak: Int) -> List<Int> {
  List.filled_by(12, step => max(90 - 15 * (step - peak).abs(), 50))
}

// In the first window, zone a leads zone b by two minutes.
pub fn set_up_leader() {
  use_short_windows()
  connect("a", "b")
  _ = post_series("a", 0, spell_at(4))
  _ = post_series("b", 0, spell_at(6))
}

// Makes windows of ten minutes, with lags of up to two.
pub fn use_ten_minute_windows() {
  retune(`{"window_steps":10,"max_lag_steps":2,"min_overlap_steps":4}`)
}

pub fn set_up_pair() {
  use_ten_minute_windows()
  connect("a", "b")
}

// Six minutes' readings, with a damp spell.
pub const spell: List<Int> = [60, 60, 85, 75, 62, 60]

// The same damp spell, at three times in a window of ten minutes.
pub const spell_0: List<Int> = [60, 60, 85, 75, 62, 60, 60, 60, 60, 60]
pub const spell_1: List<Int> = [60, 60, 60, 85, 75, 62, 60, 60, 60, 60]
pub const spell_2: List<Int> = [60, 60, 60, 60, 85, 75, 62, 60, 60, 60]

// The day's swing in two zones, with a little noise.
pub const swing: List<Int> = [60, 62, 64, 66, 68, 70, 72, 74, 76, 79]
pub const noisy_swing: List<Int> = [61, 62, 64, 67, 69, 70, 73, 74, 77, 78]
