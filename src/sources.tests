fn link(
  first: Str,
  second: Str,
  lag: Int?,
  correlation: Correlation = 0.9,
  at_zero: Correlation? = 0,
  other_way: Correlation? = none,
) -> Link {
  Link {
    pair: Pair { first, second },
    fit: Fit { lag, correlation, reverse_correlation: other_way },
    zero_lag_correlation: at_zero,
  }
}

fn with_gain(min_gain: Gain) -> Thresholds { Thresholds { min_correlation: 0.7, min_gain } }

test "a lead is clear if it makes up just enough of what lag 0 falls short by" {
  lag = each(1, -2)
  expect link("a", "b", lag, 0.86, at_zero: 0.8).is_clear(with_gain(0.3))
  expect not link("a", "b", lag, 0.859999, at_zero: 0.8).is_clear(with_gain(0.3))
  expect link("a", "b", lag, 0.8, at_zero: -1).is_clear(with_gain(0.9))
  expect not link("a", "b", lag, 0.8, at_zero: -1).is_clear(with_gain(0.900001))
}

test "a clear lead beats the other direction by as much as it has to beat lag 0" {
  lag = each(1, -2)
  expect link("a", "b", lag, 0.95, at_zero: 0.8, other_way: 0.89).is_clear(with_gain(0.3))
  expect not link("a", "b", lag, 0.95, at_zero: 0.8, other_way: 0.890001).is_clear(with_gain(0.3))
  expect not link("a", "b", lag, 0.85, at_zero: 0.8, other_way: -1).is_clear(with_gain(0.3))
  expect link("a", "b", lag, 1, at_zero: each(some(0), none), other_way: 1).is_clear(with_gain(0))
}

test "the gain that's needed isn't rounded to six places" {
  expect link("a", "b", 1, 0.999998, at_zero: 0.999997).is_clear(with_gain(0.333333))
  expect not link("a", "b", 1, 0.999998, at_zero: 0.999997).is_clear(with_gain(0.333334))
}

test "a pair that's weak or has no leader is never clear" {
  expect link("a", "b", 1, 0.7).is_clear(with_gain(0))
  expect not link("a", "b", 1, 0.699999).is_clear(with_gain(0))
  expect not link("a", "b", each(some(0), none)).is_clear(with_gain(0))
}

test "a lead with no correlation at lag 0 is only clear if no gain is needed" {
  expect link("a", "b", 1, 1, at_zero: none).is_clear(with_gain(0))
  expect not link("a", "b", 1, 1, at_zero: none).is_clear(with_gain(0.000001))
}

fn sources(links: [Link]) -> List<Text> { likely_sources(links, with_gain(0.3)) }

test "only the zone at the head of a chain is a source" {
  expect sources([link("a", "b", 2), link("b", "c", 1)]) == ["a"]
  expect sources([link("a", "b", -2), link("b", "c", 1)]) == ["b"]
}

test "damp can start in two places" {
  expect sources([link("b", "c", -1), link("a", "b", 2)]) == ["a", "c"]
}

test "a weak or missing correlation counts neither for a zone nor against it" {
  silent = Link { pair: Pair { first: "b", second: "d" }, fit: none, zero_lag_correlation: none }
  expect sources([link("a", "b", 2, 0.699999), link("b", "c", 1, 0.7), silent]) == ["b"]
}

test "a zone that keeps step with a neighbor, or ties with it, isn't a source" {
  expect sources([link("a", "b", each(some(0), none)), link("b", "c", 1)]) == []
}

test "a ring has no source, and nor does an empty map" {
  expect sources([link("a", "b", 1), link("b", "c", 1), link("a", "c", -1)]) == []
  expect sources([]) == []
}

test "a source needs one clear lead, and its other leads needn't be clear" {
  faint = link("a", "b", 1, at_zero: 0.89)
  expect sources([faint]) == []
  expect sources([faint, link("a", "c", 1)]) == ["a"]
}

test "a zone that a neighbor leads isn't a source, even if that lead isn't clear" {
  expect sources([link("a", "b", 1, at_zero: each(some(0.89), none)), link("b", "c", 1)]) == []
}
