// Finding the lag at which two zones' series correlate best.
import ./correlation { Correlation, pearson, Point }
import ./windows { max_window_steps, Sample, Samples, WindowSteps }

pub type MaxLag = Int where 0 <= it <= 360

// `min_overlap` is how many points a lag needs to count, since a few can line up by chance.
pub data Search { max_lag: MaxLag, min_overlap: WindowSteps }

// `lag` is how many steps later the second zone does what the first did. It's none if the same lag
// fits equally well in both directions, so that there's no telling which zone leads.
pub data Fit { lag: Int?, correlation: Correlation }

// The first zone's sample at each of the first `count` steps, beside the second zone's `lag` steps
// later. This is what gives a lag its sign.
pub spec fn lined_up(first: [Sample?], second: [Sample?], lag: Int, count: Int) -> [Point] {
  if count <= 0 { return [] }
  step = count - 1
  earlier = lined_up(first, second, lag, step)
  if step >= first.size or not (0 <= step + lag < second.size) { return earlier }
  x = first[step] else return earlier
  y = second[step + lag] else return earlier
  earlier + [Point { x, y }]
}

fn overlap(first: Samples, second: Samples, lag: Lag) -> List<Point> {
  claim result == lined_up(first, second, lag, first.size)
  claim result.size <= first.size

  var points = List<Point>()
  points.reserve(first.size)
  for step in 0..first.size {
    later = step + lag
    if 0 <= later < second.size and first[step] is some(x) and second[later] is some(y) {
      points.push(Point { x, y })
    }
  }

  points
}

type Lag = Int where -max_window_steps <= it <= max_window_steps

// Returns none if too few samples line up at this lag, or either zone's are flat.
pub fn Search.correlation_at(self, first: Samples, second: Samples, lag: Lag) -> Correlation? {
  claim never panics
  claim terminates
  spec lined = lined_up(first, second, lag, first.size)
  claim result == if lined.size < @min_overlap { none } else { pearson(lined) }

  points = overlap(first, second, lag)
  if points.size < @min_overlap { return none }
  pearson(points)
}

// Returns none if there's no correlation at any lag. Of lags that tie, the nearest to zero wins.
pub fn Search.best_fit(self, first: Samples, second: Samples) -> Fit? {
  // The lag is within the limit, and the correlation is the one at that lag.
  claim if result is some(fit) and fit.lag is some(lag) {
    -@max_lag <= lag <= @max_lag and @correlation_at(first, second, lag) == fit.correlation
  }

  // No lag within the limit does better.
  claim every lag in -@max_lag..=@max_lag {
    if @correlation_at(first, second, lag) is some(other) {
      result is some(fit) and other <= fit.correlation
    }
  }

  // A zone is never said to lead if the same lag fits as well the other way around.
  claim if result is some(fit) and fit.lag is some(lag) and lag != 0 {
    @correlation_at(first, second, -lag) != fit.correlation
  }

  // No lag that's nearer to zero does as well.
  claim if result is some(fit) and fit.lag is some(lag) {
    every nearer in 1 - lag.abs()..lag.abs() {
      @correlation_at(first, second, nearer) != fit.correlation
    }
  }

  // The lag is only left out if the nearest that fits best does so in both directions.
  claim if result is some(fit) and fit.lag is none {
    any lag in 1..=@max_lag {
      @correlation_at(first, second, lag) == fit.correlation
        and @correlation_at(first, second, -lag) == fit.correlation
        and (every nearer in 1 - lag..lag {
          @correlation_at(first, second, nearer) != fit.correlation
        })
    }
  }

  var best = @correlation_at(first, second, 0).map(correlation => Fit { lag: 0, correlation })
  for distance in 1..@max_lag + 1 {
    // `best` meets the claims above, for the lags that have been tried.
    invariant if best is some(fit) and fit.lag is some(lag) {
      -distance < lag < distance
        and @correlation_at(first, second, lag) == fit.correlation
        and (lag == 0 or @correlation_at(first, second, -lag) != fit.correlation)
        and (every nearer in 1 - lag.abs()..lag.abs() {
          @correlation_at(first, second, nearer) != fit.correlation
        })
    }

    invariant if best is some(fit) and fit.lag is none {
      any lag in 1..distance {
        @correlation_at(first, second, lag) == fit.correlation
          and @correlation_at(first, second, -lag) == fit.correlation
          and (every nearer in 1 - lag..lag {
            @correlation_at(first, second, nearer) != fit.correlation
          })
      }
    }

    // `best` is as good as any lag that's nearer to zero than `distance`.
    invariant every lag in 1 - distance..distance {
      if @correlation_at(first, second, lag) is some(other) {
        best is some(fit) and other <= fit.correlation
      }
    }

    first_ahead = @correlation_at(first, second, distance)
    second_ahead = @correlation_at(first, second, -distance)
    fit = better_direction(distance, first_ahead, second_ahead) else continue
    if best is some(nearer) and nearer.correlation >= fit.correlation { continue }
    best = fit
  }

  best
}

fn better_direction(
  distance: MaxLag,
  first_ahead: Correlation?,
  second_ahead: Correlation?,
) -> Fit? {
  match (first_ahead, second_ahead) {
    (none, none) => none
    (some(a), some(b)) if a == b => Fit { lag: none, correlation: a }
    (some(a), some(b)) if a < b => Fit { lag: -distance, correlation: b }
    (some(a), _) => Fit { lag: distance, correlation: a }
    (none, some(b)) => Fit { lag: -distance, correlation: b }
  }
}
