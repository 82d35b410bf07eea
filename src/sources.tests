fn link(first: Str, second: Str, lag: Int?, correlation: Correlation = 0.9) -> Link {
  Link { pair: Pair { first, second }, fit: Fit { lag, correlation }, zero_lag_correlation: 0 }
}

fn sources(links: [Link]) -> List<Text> { likely_sources(links, 0.7) }

test "only the zone at the head of a chain is a source" {
  expect sources([link("a", "b", 2), link("b", "c", 1)]) == ["a"]
  expect sources([link("a", "b", -2), link("b", "c", 1)]) == ["b"]
}

test "damp can start in two places" {
  expect sources([link("b", "c", -1), link("a", "b", 2)]) == ["a", "c"]
}

test "a weak or missing correlation counts neither for a zone nor against it" {
  silent = Link { pair: Pair { first: "b", second: "d" }, fit: none, zero_lag_correlation: none }
  expect sources([link("a", "b", 2, 0.699999), link("b", "c", 1, 0.7), silent]) == ["b"]
}

test "a zone that keeps step with a neighbor, or ties with it, isn't a source" {
  expect sources([link("a", "b", each(some(0), none)), link("b", "c", 1)]) == []
}

test "a ring has no source, and nor does an empty map" {
  expect sources([link("a", "b", 1), link("b", "c", 1), link("a", "c", -1)]) == []
  expect sources([]) == []
}
