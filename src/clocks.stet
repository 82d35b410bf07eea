// Allowing for a sensor whose clock is off.
import ./windows { Window }

// The seconds to add to the times that a sensor sends, so it's positive for a slow clock.
pub type Offset = Int where -3_600 <= it <= 3_600

// When a reading counts as taken.
pub fn corrected(at: Moment, offset: Offset) -> Moment { at + Duration.from_seconds(offset) }

// The times that may be on a window's readings, if they're from clocks with these offsets or none.
pub fn span_sent(window: Window, offsets: [Offset]) -> Window {
  all = offsets + [0]
  Window {
    start: window.start - Duration.from_seconds(all.max() else 0),
    end: window.end - Duration.from_seconds(all.min() else 0),
  }
}
