// A pair in a window whose steps are a minute long.
fn lead(first: Str, second: Str, steps: Int, clear: Bool = true) -> LagView {
  LagView {
    first,
    second,
    lag_steps: steps,
    lag_seconds: 60 * steps,
    correlation: 0.9,
    leader: if steps > 0 { first } else { second },
    zero_lag_correlation: if clear { 0.1 } else { 0.89 },
    clear,
    reverse_correlation: none,
  }
}

fn window(pairs: [LagView], likely_sources: [Text] = []) -> WindowView {
  WindowView { start: Moment.epoch(), end: Moment.epoch() + 1h, revision: 0, pairs, likely_sources }
}

fn tally(zone: Str, source_windows: Size, led_windows: Size) -> ZoneTally {
  ZoneTally { zone, source_windows, led_windows }
}

const chain: List<Pair> = [Pair { first: "a", second: "b" }, Pair { first: "b", second: "c" }]

test "a window counts once for a zone that two neighbors lead" {
  windows = [window([lead("a", "b", 1), lead("b", "c", -1)], ["a", "c"])]
  expect tally_zones(chain, windows) == [tally("a", 1, 0), tally("c", 1, 0), tally("b", 0, 1)]
}

test "a zone isn't counted as led if the lead isn't clear" {
  windows = [window([lead("a", "b", -1, clear: false), lead("b", "c", 1)], ["b"])]
  expect tally_zones(chain, windows) == [tally("b", 1, 0), tally("a", 0, 0), tally("c", 0, 1)]
}

test "consistent sources have three windows, and three for each that they're led in" {
  tallies = [tally("d", 6, 2), tally("c", 5, 2), tally("b", 3, 1), tally("a", 2, 0)]
  expect consistent_sources(tallies) == ["b", "d"]
}

fn typical(steps: [Int]) -> Int? {
  tally_pair(chain[0], steps.map(step => lead("a", "b", step))).typical_lag_seconds
}

test "a typical lag is the median in the direction that led more, or the nearer of two to zero" {
  sign = each(1, -1)
  expect typical([9, 1, -7, 2].map(step => sign * step)) == sign * 120
  expect typical([9, 1, -7, 5, 2].map(step => sign * step)) == sign * 120
  expect typical([3, 1].map(step => sign * step)) == sign * 60
  expect typical([3, -1].map(step => sign * step)) is none
  expect typical([]) is none
}

test "only clear leads count for a pair, even if they're unjudged" {
  faint = lead("a", "b", -3, clear: false)
  unjudged = LagView { ..lead("a", "b", 2), zero_lag_correlation: none }
  expect tally_pair(chain[0], [faint, unjudged, faint]) == PairTally {
    first: "a",
    second: "b",
    first_led: 1,
    second_led: 0,
    unjudged: 1,
    typical_lag_seconds: 120,
  }
}
