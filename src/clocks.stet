// Allowing for a sensor whose clock is off.
import ./series { Time }
import ./windows { Window }

// The seconds to add to the times that a sensor sends, so it's positive for a slow clock.
pub type Offset = Int where -3_600 <= it <= 3_600

// When a reading counts as taken.
pub fn corrected(at: Moment, offset: Offset) -> Moment {
  claim never panics
  claim if Time.of(at) is not none { result.micros() == at.micros() + offset * 1_000_000 }

  at + Duration.from_seconds(offset)
}

// A stretch of any length in the times that sensors send, from `start` until just before `end`.
pub data Span { start: Moment, end: Moment }

pub spec fn Span.contains(self, sent: Moment) -> Bool { @start <= sent < @end }

// The times that may be on a window's readings, if they're from clocks with these offsets, which
// are highest first. Spans that touch are joined, so no reading is in two. The gaps are left out,
// since an hour of readings can be far more than a short window has.
pub fn spans_sent(window: Window, offsets: [Offset]) -> List<Span> {
  spec is_in_order = window.start <= window.end and offsets.strictly_sorted((a, b) => a > b)
  claim if is_in_order { are_apart(result) }
  claim if is_in_order {
    every offset in offsets {
      any span in result { covers(span, window, offset) }
    }
  }

  var spans = List<Span>()
  for done, offset in offsets {
    // Each span is later than the one before, so only the last can need joining.
    invariant if is_in_order and done > 0 {
      are_apart(spans)
        and spans[spans.size - 1].start <= corrected(window.start, -offsets[done - 1])
        and spans[spans.size - 1].end == corrected(window.end, -offsets[done - 1])
    }

    span = Span { start: corrected(window.start, -offset), end: corrected(window.end, -offset) }
    if spans.last() is some(last) and span.start <= last.end {
      spans[spans.size - 1].end = span.end
    } else {
      spans.push(span)
    }
  }

  spans
}

pub spec fn are_apart(spans: [Span]) -> Bool {
  every j in 0..spans.size {
    spans[j].start <= spans[j].end and every i in 0..j { spans[i].end < spans[j].start }
  }
}

// Whether a span has every time that this offset puts in the window.
pub spec fn covers(span: Span, window: Window, offset: Offset) -> Bool {
  span.start <= corrected(window.start, -offset) and corrected(window.end, -offset) <= span.end
}
