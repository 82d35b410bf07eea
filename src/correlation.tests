fn points_of(xs: [Sample], ys: [Sample]) -> List<Point> {
  List.filled_by(xs.size, i => Point { x: xs[i], y: ys[i] })
}

expect pearson(points_of([1, 2, 3], [10, 20, 30])) == 1
expect pearson(points_of([1, 2, 3], [30, 20, 10])) == -1
expect pearson(points_of([1, 2, 3], [1, 3, 2])) == 0.5
expect pearson(points_of([1, 2, 3], [7, 7, 7])) is none
expect pearson([]) is none

test "the longest and widest series don't overflow" {
  points = List.filled_by(max_window_steps, i => Point { x: i % 2 * 10_000, y: i % 2 * 10_000 })
  expect pearson(points) == 1
}

type FewPoints = List<Point> where 1 <= it.size <= 100

test "it agrees with the textbook's formula in floats" (points: FewPoints) {
  x_mean = F64(points.sum(p => p.x)) / F64(points.size)
  y_mean = F64(points.sum(p => p.y)) / F64(points.size)
  var xx = 0.0, yy = 0.0, xy = 0.0
  for point in points {
    (x, y) = (F64(point.x) - x_mean, F64(point.y) - y_mean)
    xx += x * x
    yy += y * y
    xy += x * y
  }

  match pearson(points) {
    some(r) => expect (F64(r) - xy / (xx * yy).sqrt()).abs() < 0.000_001_001
    none => expect xx == 0.0 or yy == 0.0
  }
}
