// Pearson's correlation, in whole numbers, so that there's no rounding error to take it past 1.
part proofs/correlation

import ./windows { max_window_steps, Sample }

pub type Millionths = Decimal(6)
pub type Correlation = Millionths where -1 <= it <= 1

// A sample from each of two series.
pub data Point { x: Sample, y: Sample }

// The covariance and the two variances, each multiplied by the square of the number of points.
pub spec fn covariance(points: [Point]) -> Int {
  points.size * points.sum(p => p.x * p.y) - points.sum(p => p.x) * points.sum(p => p.y)
}

pub spec fn x_variance(points: [Point]) -> Int {
  points.size * points.sum(p => p.x * p.x) - points.sum(p => p.x) * points.sum(p => p.x)
}

pub spec fn y_variance(points: [Point]) -> Int {
  points.size * points.sum(p => p.y * p.y) - points.sum(p => p.y) * points.sum(p => p.y)
}

// Whether `millionths` is covariance / sqrt(variances), rounded toward zero.
pub spec fn is_ratio(millionths: Int, covariance: Int, variances: Int) -> Bool {
  size = if covariance < 0 { -millionths } else { millionths }
  scaled = 1_000_000_000_000 * (covariance * covariance)
  size >= 0 and size * size * variances <= scaled < (size + 1) * (size + 1) * variances
}

// Returns none if either series is flat, since it then has no correlation with anything.
pub fn pearson(points: [Point]) -> Correlation? {
  require points.size <= max_window_steps

  claim never panics
  claim terminates
  claim (result is none) == (x_variance(points) == 0 or y_variance(points) == 0)
  claim if result is some(r) {
    is_ratio(r.units, covariance(points), x_variance(points) * y_variance(points))
  }

  var x = 0, y = 0, xx = 0, yy = 0, xy = 0
  for at, point in points {
    invariant x == points[..at].sum(p => p.x) and 0 <= x <= at * 10_000
    invariant y == points[..at].sum(p => p.y) and 0 <= y <= at * 10_000
    invariant xx == points[..at].sum(p => p.x * p.x) and 0 <= xx <= at * 100_000_000
    invariant yy == points[..at].sum(p => p.y * p.y) and 0 <= yy <= at * 100_000_000
    invariant xy == points[..at].sum(p => p.x * p.y) and 0 <= xy <= at * 100_000_000

    x += point.x
    y += point.y
    xx += point.x * point.x
    yy += point.y * point.y
    xy += point.x * point.y
  }

  proof cauchy_schwarz(points)
  count = points.size
  x_spread = count * xx - x * x
  y_spread = count * yy - y * y
  joint_spread = count * xy - x * y
  prove x_spread == x_variance(points)
  prove y_spread == y_variance(points)
  prove joint_spread == covariance(points)
  if x_spread == 0 or y_spread == 0 { return none }
  prove x_spread > 0 and y_spread > 0
  prove joint_spread * joint_spread <= x_spread * y_spread
  ratio(joint_spread, i128(x_spread) * y_spread)
}

fn ratio(covariance: Int, variances: i128) -> Correlation {
  proved require variances > 0 and covariance * covariance <= variances

  claim never panics
  claim is_ratio(result.units, covariance, variances)

  squared =
    i128(1_000_000_000_000).mul_div(i128(covariance) * covariance, variances, :floor) else never
  size = Int(squared).isqrt()
  Millionths.units(if covariance < 0 { -size } else { size })
}
