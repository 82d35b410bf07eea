// Allowing for a sensor whose clock is off.
import ./windows { Window }

// The seconds to add to the times that a sensor sends, so it's positive for a slow clock.
pub type Offset = Int where -3_600 <= it <= 3_600

// When a reading counts as taken.
pub fn corrected(at: Moment, offset: Offset) -> Moment { at + Duration.from_seconds(offset) }

// The times that may be on a window's readings, if they're from clocks with these offsets or none.
// Spans that touch are joined, so no reading is in two. The gaps are left out, since an hour of
// readings can be far more than a short window has.
pub fn spans_sent(window: Window, offsets: [Offset]) -> List<Window> {
  var spans = List<Window>()
  for offset in (offsets + [0]).sorted().reversed() {
    span = Window { start: corrected(window.start, -offset), end: corrected(window.end, -offset) }
    if spans.last() is some(last) and span.start <= last.end {
      spans[spans.size - 1].end = span.end
    } else {
      spans.push(span)
    }
  }

  spans
}
