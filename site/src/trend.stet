// Fits a straight line to points, by least squares.

pub data Line { intercept: F64, slope: F64 }

pub fn Line.at(self, x: F64) -> F64 { @intercept + @slope * x }

// `xx`, `xy` and `yy` are the variances and the covariance, times the square of the count. They're
// whole numbers, so rounding never decides how a slope compares with zero or with its error.
pub data Trend { line: Line, count: Int, xx: Int, xy: Int, yy: Int }

pub spec fn xx(points: [(Int, Int)]) -> Int {
  points.size * points.sum(p => p.0 * p.0) - points.sum(p => p.0) * points.sum(p => p.0)
}

pub spec fn xy(points: [(Int, Int)]) -> Int {
  points.size * points.sum(p => p.0 * p.1) - points.sum(p => p.0) * points.sum(p => p.1)
}

pub spec fn yy(points: [(Int, Int)]) -> Int {
  points.size * points.sum(p => p.1 * p.1) - points.sum(p => p.1) * points.sum(p => p.1)
}

pub spec fn can_be_fitted(points: [(Int, Int)]) -> Bool {
  points.size >= 3 and any point in points { point.0 != points[0].0 }
}

// The slope is xy / xx, and its standard error is the root of (xx yy - xy²) / (count - 2), over xx.
// This has the sign of the slope's size less that many errors.
pub spec fn lead_over(errors: Int, points: [(Int, Int)]) -> Int {
  (points.size - 2) * xy(points) * xy(points)
    - errors * errors * (xx(points) * yy(points) - xy(points) * xy(points))
}

pub spec fn Trend.is_of(self, points: [(Int, Int)]) -> Bool {
  @count == points.size and @xx == xx(points) and @xy == xy(points) and @yy == yy(points)
}

pub fn fit(points: [(Int, Int)]) -> Trend? {
  claim (result is not none) == can_be_fitted(points)
  claim if result is some(found) { found.is_of(points) and found.xx > 0 }

  proof only_one_column_has_no_spread(points)
  count = points.size
  (sum_x, sum_y) = (points.sum(p => p.0), points.sum(p => p.1))
  xx = count * points.sum(p => p.0 * p.0) - sum_x * sum_x
  if count < 3 or xx == 0 { return none }
  xy = count * points.sum(p => p.0 * p.1) - sum_x * sum_y
  yy = count * points.sum(p => p.1 * p.1) - sum_y * sum_y

  slope = F64(xy) / F64(xx)
  intercept = (F64(sum_y) - slope * F64(sum_x)) / F64(count)
  Trend { line: Line { intercept, slope }, count, xx, xy, yy }
}

pub proof fn order_does_not_matter(points: [(Int, Int)], others: [(Int, Int)]) {
  require is_permutation(points, others)
  claim identical(fit(points), fit(others))
  claim lead_over(1, points) == lead_over(1, others)

  permutation_size(points, others)
  permutation_sum(points, others, p => p.0)
  permutation_sum(points, others, p => p.1)
  permutation_sum(points, others, p => p.0 * p.0)
  permutation_sum(points, others, p => p.0 * p.1)
  permutation_sum(points, others, p => p.1 * p.1)
}

// The square of the slope, and the square of its standard error, in the same units.
pub fn Trend.slope_squared(self) -> i128 { i128(@xy) * @xy * (@count - 2) }

pub fn Trend.error_squared(self) -> i128 { i128(@xx) * @yy - i128(@xy) * @xy }

proof fn only_one_column_has_no_spread(points: [(Int, Int)]) {
  claim xx(points) >= 0
  claim (xx(points) == 0) == every point in points { point.0 == points[0].0 }

  last = points.last() else return
  rest = points[..points.size - 1]
  only_one_column_has_no_spread(rest)
  squared_gaps(rest, last.0)
}

// This is what a point at `x` adds to xx.
proof fn squared_gaps(points: [(Int, Int)], x: Int) {
  spec total = points.sum(p => p.0 * p.0) - 2 * x * points.sum(p => p.0) + points.size * x * x
  claim total >= 0
  claim (total == 0) == every point in points { point.0 == x }

  if points.size > 0 { squared_gaps(points[..points.size - 1], x) }
}
