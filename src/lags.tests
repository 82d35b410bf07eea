const search = Search { max_lag: 3, min_overlap: 4 }

// Twelve dry steps, with a damp spell that peaks at this one.
fn spell_at(peak: Int) -> Samples {
  List.filled_by(12, step => some(max(9_000 - 1_500 * (step - peak).abs(), 5_000)))
}

test "the lag is positive when the first zone turns damp first" {
  delay = each(-3..=3)
  expect search.best_fit(spell_at(5), spell_at(5 + delay)) is some(fit)
    and fit.lag == delay
    and fit.correlation == 1
}

test "a delay past the limit is reported as the limit, with a weaker correlation" {
  expect search.best_fit(spell_at(3), spell_at(7)) is some(fit)
    and fit.lag == 3
    and fit.correlation < 1
}

test "a missing sample doesn't shift the ones after it" {
  var first = spell_at(4), second = spell_at(6)
  first[1] = none
  second[5] = none
  expect search.best_fit(first, second) is some(fit) and fit.lag == 2 and fit.correlation == 1
}

test "there's no fit for a flat series, or for too few samples" {
  expect search.best_fit(spell_at(5), List.filled(12, some(5_000))) is none
  expect search.best_fit([1, 5, 2], [1, 5, 2]) is none
  expect search.best_fit([1, 5, 2, 7], [1, 5, 2, 7])
    == Fit { lag: 0, correlation: 1, reverse_correlation: none }
  expect search.best_fit([], []) is none
}

test "two zones that rise steadily together have no lag, though every lag fits" {
  ramp: Samples = [1, 2, 3, 4, 5, 6, 7, 8]
  expect search.best_fit(ramp, ramp) == Fit { lag: 0, correlation: 1, reverse_correlation: none }
}

test "neither of two zones that take turns is said to lead" {
  expect search.best_fit([1, 9, 1, 9, 1, 9], [9, 1, 9, 1, 9, 1])
    == Fit { lag: none, correlation: 1, reverse_correlation: none }
}

test "of two lags that fit perfectly in opposite directions, the nearer wins" {
  // These repeat every three steps, so a lag of 1 fits as well as one of -2.
  first: Samples = [1, 5, 9, 1, 5, 9, 1, 5, 9]
  second: Samples = [9, 1, 5, 9, 1, 5, 9, 1, 5]
  expect search.correlation_at(first, second, -2) == 1
  expect search.best_fit(first, second) == Fit { lag: 1, correlation: 1, reverse_correlation: 1 }
  expect search.best_fit(second, first) == Fit { lag: -1, correlation: 1, reverse_correlation: 1 }
}

test "the reverse correlation is the highest the other way, of the lags that count" {
  expect search.best_fit(spell_at(4), spell_at(6))?.reverse_correlation == -0.307692
  expect search.best_fit(spell_at(4), spell_at(3))?.reverse_correlation == 0.166666
  expect search.best_fit([1, 5, 2, 7, none], [3, 1, 5, 2, 7])
    == Fit { lag: 1, correlation: 1, reverse_correlation: none }
}

test "opposite series get a negative correlation, when nothing better is in reach" {
  expect search.best_fit([1, 2, 3, 4], [8, 6, 4, 2])
    == Fit { lag: 0, correlation: -1, reverse_correlation: none }
}

// With so few values, ties are common.
type Level = Int where 0 <= it <= 2
type Levels = List<(Level?, Level?)> where it.size <= 40

test "swapping the zones only changes the lag's sign" (levels: Levels) {
  first: Samples = List.filled_by(levels.size, step => levels[step].0.map(level => Sample(level)))
  second: Samples = List.filled_by(levels.size, step => levels[step].1.map(level => Sample(level)))
  expect search.best_fit(second, first)
    == search.best_fit(first, second).map(fit => Fit { ..fit, lag: fit.lag.map(lag => -lag) })
}
