// Finding the lag at which two zones' series correlate best.
import ./correlation { Correlation, pearson, Point }
import ./windows { max_window_steps, Sample, Samples, WindowSteps }

pub type MaxLag = Int where 0 <= it <= 360

// `min_overlap` is how many points a lag needs to count, since a few can line up by chance.
pub data Search { max_lag: MaxLag, min_overlap: WindowSteps }

// `lag` is how many steps later the second zone does what the first did. It's none if the same lag
// fits equally well in both directions, so that there's no telling which zone leads.
// `reverse_correlation` is the best that any lag does in the direction opposite to `lag`.
pub data Fit { lag: Int?, correlation: Correlation, reverse_correlation: Correlation? }

// The best of the lags that have been tried so far, with `lag` as in a Fit.
data Peak { lag: Int?, correlation: Correlation }

// The first zone's sample at each of the first `count` steps, beside the second zone's `lag` steps
// later. This is what gives a lag its sign.
pub spec fn lined_up(first: [Sample?], second: [Sample?], lag: Int, count: Int) -> [Point] {
  if count <= 0 { return [] }
  step = count - 1
  earlier = lined_up(first, second, lag, step)
  if step >= first.size or not (0 <= step + lag < second.size) { return earlier }
  x = first[step] else return earlier
  y = second[step + lag] else return earlier
  earlier + [Point { x, y }]
}

fn overlap(first: Samples, second: Samples, lag: Lag) -> List<Point> {
  claim result == lined_up(first, second, lag, first.size)
  claim result.size <= first.size

  var points = List<Point>()
  points.reserve(first.size)
  for step in 0..first.size {
    later = step + lag
    if 0 <= later < second.size and first[step] is some(x) and second[later] is some(y) {
      points.push(Point { x, y })
    }
  }

  points
}

type Lag = Int where -max_window_steps <= it <= max_window_steps

// Returns none if too few samples line up at this lag, or either zone's are flat.
pub fn Search.correlation_at(self, first: Samples, second: Samples, lag: Lag) -> Correlation? {
  claim never panics
  claim terminates
  spec lined = lined_up(first, second, lag, first.size)
  claim result == if lined.size < @min_overlap { none } else { pearson(lined) }

  points = overlap(first, second, lag)
  if points.size < @min_overlap { return none }
  pearson(points)
}

// Whether `top` is the highest correlation at the lags from `low` until just before `high`, or is
// none if they have none.
spec fn Search.is_highest(
  self,
  top: Correlation?,
  first: Samples,
  second: Samples,
  low: Lag,
  high: Lag,
) -> Bool {
  (top is none or any lag in low..high { @correlation_at(first, second, lag) == top })
    and (every lag in low..high {
      if @correlation_at(first, second, lag) is some(other) { top is some(most) and other <= most }
    })
}

// Returns none if there's no correlation at any lag. Of lags that tie, the nearest to zero wins.
pub fn Search.best_fit(self, first: Samples, second: Samples) -> Fit? {
  // The lag is within the limit, and the correlation is the one at that lag.
  claim if result is some(fit) and fit.lag is some(lag) {
    -@max_lag <= lag <= @max_lag and @correlation_at(first, second, lag) == fit.correlation
  }

  // No lag within the limit does better.
  claim every lag in -@max_lag..=@max_lag {
    if @correlation_at(first, second, lag) is some(other) {
      result is some(fit) and other <= fit.correlation
    }
  }

  // A zone is never said to lead if the same lag fits as well the other way around.
  claim if result is some(fit) and fit.lag is some(lag) and lag != 0 {
    @correlation_at(first, second, -lag) != fit.correlation
  }

  // No lag that's nearer to zero does as well.
  claim if result is some(fit) and fit.lag is some(lag) {
    every nearer in 1 - lag.abs()..lag.abs() {
      @correlation_at(first, second, nearer) != fit.correlation
    }
  }

  // The lag is only left out if the nearest that fits best does so in both directions.
  claim if result is some(fit) and fit.lag is none {
    any lag in 1..=@max_lag {
      @correlation_at(first, second, lag) == fit.correlation
        and @correlation_at(first, second, -lag) == fit.correlation
        and (every nearer in 1 - lag..lag {
          @correlation_at(first, second, nearer) != fit.correlation
        })
    }
  }

  // The reverse correlation is the highest the other way, and there's none without a leader.
  claim if result is some(fit) {
    match fit.lag {
      some(lag) if lag > 0 => @is_highest(fit.reverse_correlation, first, second, -@max_lag, 0)
      some(lag) if lag < 0 => @is_highest(fit.reverse_correlation, first, second, 1, @max_lag + 1)
      else => fit.reverse_correlation is none
    }
  }

  var best = @correlation_at(first, second, 0).map(correlation => Peak { lag: 0, correlation })
  var best_first_ahead: Correlation? = none, best_second_ahead: Correlation? = none
  for distance in 1..@max_lag + 1 {
    // `best` meets the claims above, for the lags that have been tried.
    invariant if best is some(peak) and peak.lag is some(lag) {
      -distance < lag < distance
        and @correlation_at(first, second, lag) == peak.correlation
        and (lag == 0 or @correlation_at(first, second, -lag) != peak.correlation)
        and (every nearer in 1 - lag.abs()..lag.abs() {
          @correlation_at(first, second, nearer) != peak.correlation
        })
    }

    invariant if best is some(peak) and peak.lag is none {
      any lag in 1..distance {
        @correlation_at(first, second, lag) == peak.correlation
          and @correlation_at(first, second, -lag) == peak.correlation
          and (every nearer in 1 - lag..lag {
            @correlation_at(first, second, nearer) != peak.correlation
          })
      }
    }

    // `best` is as good as any lag that's nearer to zero than `distance`.
    invariant every lag in 1 - distance..distance {
      if @correlation_at(first, second, lag) is some(other) {
        best is some(peak) and other <= peak.correlation
      }
    }

    invariant @is_highest(best_first_ahead, first, second, 1, distance)
    invariant @is_highest(best_second_ahead, first, second, 1 - distance, 0)

    first_ahead = @correlation_at(first, second, distance)
    second_ahead = @correlation_at(first, second, -distance)
    best_first_ahead = higher(best_first_ahead, first_ahead)
    best_second_ahead = higher(best_second_ahead, second_ahead)
    peak = better_direction(distance, first_ahead, second_ahead) else continue
    if best is some(nearer) and nearer.correlation >= peak.correlation { continue }
    best = peak
  }

  Peak { lag, correlation } = try best
  reverse_correlation = match lag {
    some(steps) if steps > 0 => best_second_ahead
    some(steps) if steps < 0 => best_first_ahead
    else => none
  }

  Fit { lag, correlation, reverse_correlation }
}

fn higher(one: Correlation?, other: Correlation?) -> Correlation? {
  if one is some(a) and other is some(b) { max(a, b) } else { one else other }
}

fn better_direction(
  distance: MaxLag,
  first_ahead: Correlation?,
  second_ahead: Correlation?,
) -> Peak? {
  match (first_ahead, second_ahead) {
    (none, none) => none
    (some(a), some(b)) if a == b => Peak { lag: none, correlation: a }
    (some(a), some(b)) if a < b => Peak { lag: -distance, correlation: b }
    (some(a), _) => Peak { lag: distance, correlation: a }
    (none, some(b)) => Peak { lag: -distance, correlation: b }
  }
}
