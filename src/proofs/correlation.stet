// Why a correlation is between -1 and 1: the Cauchy-Schwarz inequality.
part of correlation

// The sum of (a * x + b * y + c)² over the points, multiplied out.
spec fn sum_of_squares(points: [Point], a: Int, b: Int, c: Int) -> Int {
  a * a * points.sum(p => p.x * p.x)
    + b * b * points.sum(p => p.y * p.y)
    + 2 * a * b * points.sum(p => p.x * p.y)
    + 2 * a * c * points.sum(p => p.x)
    + 2 * b * c * points.sum(p => p.y)
    + c * c * points.size
}

proof fn squares_are_not_negative(points: [Point], a: Int, b: Int, c: Int) {
  claim sum_of_squares(points, a, b, c) >= 0

  if points.last() is some(last) {
    rest = points[..points.size - 1]
    squares_are_not_negative(rest, a, b, c)
    term = a * last.x + b * last.y + c
    prove sum_of_squares(points, a, b, c) == sum_of_squares(rest, a, b, c) + term * term
  }
}

// This is the variance of a * x + b * y.
proof fn variance_is_not_negative(points: [Point], a: Int, b: Int) {
  claim a * a * x_variance(points) + 2 * a * b * covariance(points) + b * b * y_variance(points)
    >= 0

  n = points.size
  c = -(a * points.sum(p => p.x) + b * points.sum(p => p.y))
  squares_are_not_negative(points, n * a, n * b, c)
  variance =
    a * a * x_variance(points) + 2 * a * b * covariance(points) + b * b * y_variance(points)
  prove sum_of_squares(points, n * a, n * b, c) == n * variance
}

proof fn cauchy_schwarz(points: [Point]) {
  claim x_variance(points) >= 0 and y_variance(points) >= 0
  claim if x_variance(points) > 0 {
    covariance(points) * covariance(points) <= x_variance(points) * y_variance(points)
  }

  variance_is_not_negative(points, 1, 0)
  variance_is_not_negative(points, 0, 1)
  variance_is_not_negative(points, covariance(points), -x_variance(points))

  // That last variance factors into this, and dividing by its first factor gives the claim.
  prove x_variance(points)
      * (x_variance(points) * y_variance(points) - covariance(points) * covariance(points))
    >= 0
}
