import ./sensors { Counting, Sensors }

fn at(second: Int) -> Moment { Moment.from_seconds(second) }

// The spans for a window of the first ten seconds.
fn spans_for(offsets: [Offset]) -> List<(Int, Int)> {
  listed =
    Map.of_pairs(List.filled_by(offsets.size, i => ("s{i}", Counting.with_offset(offsets[i]))))
  spans_sent(Window { start: at(0), end: at(10) }, Sensors { listed }.offsets_in_use())
    .map(span => (span.start.seconds(), span.end.seconds()))
}

test "a window is only widened where some clock needs it" {
  expect spans_for([]) == [(0, 10)]
  expect spans_for([3, -2, 3]) == [(-3, 12)]
  expect spans_for([10, -11]) == [(-10, 10), (11, 21)]
  expect spans_for([-3_600, 3_595, 3_600]) == [(-3_600, -3_585), (0, 10), (3_600, 3_610)]
}
