// Fits parallel lines to groups of points, one line to each group, by least squares.

part proofs/trend

// An x and a y, which in this game are an angle in degrees and a time in milliseconds.
pub type DataPoint = (Int, Int)

pub data Line { intercept: F64, slope: F64 }

pub fn Line.at(self, x: F64) -> F64 { @intercept + @slope * x }

// `line` has the slope that the groups share, and passes through the mean of all their points.
// `freedom` is the degrees of freedom of that slope's standard error.
//
// `xx`, `xy` and `yy` are the sums of squares and products about each group's own mean, multiplied
// by the product of the sizes of the groups that aren't empty. That clears every mean's fraction,
// so rounding never decides how a slope compares with zero or with its error.
//
// The largest game is six groups of 32, so that product is at most 32⁶, or about 1.1e9. The sums
// are largest with all 192 points at the ends of their ranges, 90° and 22,500 ms from the mean.
// Then `xx` is 1.7e15 and `xy` is 4.2e17, which fit in an Int's 9.2e18, but `yy` is 1.0e20, which
// takes an i128. The scaled squares below are at most 3.3e37, and an i128 holds 1.7e38.
pub data Trend { line: Line, count: Int, freedom: Int, xx: Int, xy: Int, yy: i128 }

// The slope's square is xy² / xx², and its standard error's is (xx yy - xy²) / (xx² freedom). These
// are those squares multiplied by xx² freedom, so that they can be compared as whole numbers.
pub fn Trend.scaled_slope_squared(self) -> i128 { i128(@xy) * @xy * @freedom }

pub fn Trend.scaled_error_squared(self) -> i128 { @yy * @xx - i128(@xy) * @xy }

// One group's sums about its mean, times its size.
spec data Spread { xx: Int, xy: Int, yy: Int }

spec fn spread(points: [DataPoint]) -> Spread {
  (sum_x, sum_y) = (points.sum(p => p.0), points.sum(p => p.1))
  Spread {
    xx: points.size * points.sum(p => p.0 * p.0) - sum_x * sum_x,
    xy: points.size * points.sum(p => p.0 * p.1) - sum_x * sum_y,
    yy: points.size * points.sum(p => p.1 * p.1) - sum_y * sum_y,
  }
}

// Each group's spread is divided by its size, and this is their common denominator.
spec fn denominator(groups: [List<DataPoint>]) -> Int {
  claim result >= 1

  last = groups.last() else return 1
  denominator(groups[..groups.size - 1]) * max(last.size, 1)
}

spec fn pooled(groups: [List<DataPoint>]) -> Spread {
  last = groups.last() else return Spread { xx: 0, xy: 0, yy: 0 }
  rest = groups[..groups.size - 1]
  Spread {
    xx: pooled(rest).xx * max(last.size, 1) + spread(last).xx * denominator(rest),
    xy: pooled(rest).xy * max(last.size, 1) + spread(last).xy * denominator(rest),
    yy: pooled(rest).yy * max(last.size, 1) + spread(last).yy * denominator(rest),
  }
}

pub spec fn xy(groups: [List<DataPoint>]) -> Int { pooled(groups).xy }

pub spec fn count(groups: [List<DataPoint>]) -> Int { groups.sum(points => points.size) }

// Each line's height uses up one point, and the slope uses one more.
pub spec fn freedom(groups: [List<DataPoint>]) -> Int {
  count(groups) - groups.count(points => not points.is_empty()) - 1
}

spec fn is_one_column(points: [DataPoint]) -> Bool {
  every point in points { point.0 == points[0].0 }
}

pub spec fn can_be_fitted(groups: [List<DataPoint>]) -> Bool {
  freedom(groups) >= 1 and any points in groups { not is_one_column(points) }
}

// The slope is xy / xx, and its standard error is the root of (xx yy - xy²) / freedom, over xx.
// This has the sign of the slope's size less that many errors.
pub spec fn lead_over(errors: Int, groups: [List<DataPoint>]) -> Int {
  all = pooled(groups)
  freedom(groups) * all.xy * all.xy - errors * errors * (all.xx * all.yy - all.xy * all.xy)
}

pub spec fn Trend.is_of(self, groups: [List<DataPoint>]) -> Bool {
  all = pooled(groups)
  @count == count(groups)
    and @freedom == freedom(groups)
    and @xx == all.xx
    and @xy == all.xy
    and @yy == all.yy
}

spec fn Line.passes_through_the_mean(self, points: [DataPoint]) -> Bool {
  (sum_x, sum_y) = (points.sum(p => p.0), points.sum(p => p.1))
  identical(@intercept, (F64(sum_y) - @slope * F64(sum_x)) / F64(points.size))
}

pub fn fit(groups: [List<DataPoint>]) -> Trend? {
  claim (result is not none) == can_be_fitted(groups)
  claim if result is some(found) { found.is_of(groups) and found.xx > 0 }
  claim if result is some(found) {
    identical(found.line.slope, F64(found.xy) / F64(found.xx))
      and found.line.passes_through_the_mean(groups.flat_map(points => points))
  }

  var size_product = 1, xx = 0, xy = 0, yy: i128 = 0
  for at, points in groups {
    invariant size_product == denominator(groups[..at])
    invariant pooled(groups[..at]) == Spread { xx, xy, yy }

    if points.is_empty() { continue }
    (size, sum_x, sum_y) = (points.size, points.sum(p => p.0), points.sum(p => p.1))
    xx = xx * size + (size * points.sum(p => p.0 * p.0) - sum_x * sum_x) * size_product
    xy = xy * size + (size * points.sum(p => p.0 * p.1) - sum_x * sum_y) * size_product
    yy = yy * size + i128(size * points.sum(p => p.1 * p.1) - sum_y * sum_y) * size_product
    size_product *= size
  }

  proof only_columns_have_no_spread(groups)
  count = groups.sum(points => points.size)
  freedom = count - groups.count(points => not points.is_empty()) - 1
  if freedom < 1 or xx == 0 { return none }

  all = groups.flat_map(points => points)
  slope = F64(xy) / F64(xx)
  intercept = (F64(all.sum(p => p.1)) - slope * F64(all.sum(p => p.0))) / F64(all.size)
  Trend { line: Line { intercept, slope }, count, freedom, xx, xy, yy }
}
