// Fits a straight line to points, by least squares.

pub data Line { intercept: F64, slope: F64 }

pub fn Line.at(self, x: F64) -> F64 { @intercept + @slope * x }

// `slope_error` is the standard error of the line's slope.
pub data Trend { line: Line, slope_error: F64 }

// Returns none unless there are three points, and they aren't all at the same x.
pub fn fit(points: [(Int, Int)]) -> Trend? {
  xx = spread(points.map(((x, _)) => (x, x)))
  if points.size < 3 or xx == 0.0 { return none }
  xy = spread(points)
  yy = spread(points.map(((_, y)) => (y, y)))

  count = F64(points.size)
  slope = xy / xx
  intercept =
    (F64(points.sum(point => point.1)) - slope * F64(points.sum(point => point.0))) / count

  // Rounding can leave a perfect fit just below zero.
  unexplained = max(yy - slope * xy, 0.0)
  Trend { line: Line { intercept, slope }, slope_error: (unexplained / (count - 2.0) / xx).sqrt() }
}

// The covariance, times the square of the count. It's worked out in whole numbers, so a flat line
// has a slope of exactly zero.
fn spread(points: [(Int, Int)]) -> F64 {
  products = points.sum(((a, b)) => a * b)
  F64(points.size * products - points.sum(point => point.0) * points.sum(point => point.1))
}
