// Fits parallel lines to groups of points, one line to each group, by least squares.

part proofs/trend

pub type Point = (Int, Int)

pub data Line { intercept: F64, slope: F64 }

pub fn Line.at(self, x: F64) -> F64 { @intercept + @slope * x }

// `line` has the slope that the groups share, and passes through the mean of all their points.
// `xx`, `xy` and `yy` are the sums of squares and products about each group's own mean, times the
// groups' sizes. They're whole numbers, so rounding never decides how a slope compares with zero or
// with its error. `freedom` is that error's degrees of freedom.
pub data Trend { line: Line, count: Int, freedom: Int, xx: Int, xy: Int, yy: i128 }

// One group's sums about its mean, times its size.
spec data Spread { xx: Int, xy: Int, yy: Int }

spec fn spread(points: [Point]) -> Spread {
  (sum_x, sum_y) = (points.sum(p => p.0), points.sum(p => p.1))
  Spread {
    xx: points.size * points.sum(p => p.0 * p.0) - sum_x * sum_x,
    xy: points.size * points.sum(p => p.0 * p.1) - sum_x * sum_y,
    yy: points.size * points.sum(p => p.1 * p.1) - sum_y * sum_y,
  }
}

// Each group's spread is divided by its size, and this is their common denominator.
spec fn denominator(groups: [List<Point>]) -> Int {
  claim result >= 1

  last = groups.last() else return 1
  denominator(groups[..groups.size - 1]) * max(last.size, 1)
}

spec fn pooled(groups: [List<Point>]) -> Spread {
  last = groups.last() else return Spread { xx: 0, xy: 0, yy: 0 }
  rest = groups[..groups.size - 1]
  Spread {
    xx: pooled(rest).xx * max(last.size, 1) + spread(last).xx * denominator(rest),
    xy: pooled(rest).xy * max(last.size, 1) + spread(last).xy * denominator(rest),
    yy: pooled(rest).yy * max(last.size, 1) + spread(last).yy * denominator(rest),
  }
}

pub spec fn xy(groups: [List<Point>]) -> Int { pooled(groups).xy }

pub spec fn count(groups: [List<Point>]) -> Int { groups.sum(points => points.size) }

// Each line's height uses up one point, and the slope uses one more.
pub spec fn freedom(groups: [List<Point>]) -> Int {
  count(groups) - groups.count(points => not points.is_empty()) - 1
}

spec fn is_one_column(points: [Point]) -> Bool {
  every point in points { point.0 == points[0].0 }
}

pub spec fn can_be_fitted(groups: [List<Point>]) -> Bool {
  freedom(groups) >= 1 and any points in groups { not is_one_column(points) }
}

// The slope is xy / xx, and its standard error is the root of (xx yy - xy²) / freedom, over xx.
// This has the sign of the slope's size less that many errors.
pub spec fn lead_over(errors: Int, groups: [List<Point>]) -> Int {
  all = pooled(groups)
  freedom(groups) * all.xy * all.xy - errors * errors * (all.xx * all.yy - all.xy * all.xy)
}

pub spec fn Trend.is_of(self, groups: [List<Point>]) -> Bool {
  all = pooled(groups)
  @count == count(groups)
    and @freedom == freedom(groups)
    and @xx == all.xx
    and @xy == all.xy
    and @yy == all.yy
}

spec fn Line.passes_through_the_mean(self, points: [Point]) -> Bool {
  (sum_x, sum_y) = (points.sum(p => p.0), points.sum(p => p.1))
  identical(@intercept, (F64(sum_y) - @slope * F64(sum_x)) / F64(points.size))
}

pub fn fit(groups: [List<Point>]) -> Trend? {
  claim (result is not none) == can_be_fitted(groups)
  claim if result is some(found) { found.is_of(groups) and found.xx > 0 }
  claim if result is some(found) {
    identical(found.line.slope, F64(found.xy) / F64(found.xx))
      and found.line.passes_through_the_mean(groups.flat_map(points => points))
  }

  var sizes = 1, xx = 0, xy = 0, yy: i128 = 0
  for at, points in groups {
    invariant sizes == denominator(groups[..at])
    invariant pooled(groups[..at]) == Spread { xx, xy, yy }

    if points.is_empty() { continue }
    (size, sum_x, sum_y) = (points.size, points.sum(p => p.0), points.sum(p => p.1))
    xx = xx * size + (size * points.sum(p => p.0 * p.0) - sum_x * sum_x) * sizes
    xy = xy * size + (size * points.sum(p => p.0 * p.1) - sum_x * sum_y) * sizes
    yy = yy * size + i128(size * points.sum(p => p.1 * p.1) - sum_y * sum_y) * sizes
    sizes *= size
  }

  proof only_columns_have_no_spread(groups)
  count = groups.sum(points => points.size)
  freedom = count - groups.count(points => not points.is_empty()) - 1
  if freedom < 1 or xx == 0 { return none }

  all = groups.flat_map(points => points)
  slope = F64(xy) / F64(xx)
  intercept = (F64(all.sum(p => p.1)) - slope * F64(all.sum(p => p.0))) / F64(all.size)
  Trend { line: Line { intercept, slope }, count, freedom, xx, xy, yy }
}

pub proof fn order_does_not_matter(groups: [List<Point>], others: [List<Point>]) {
  require groups.size == others.size
    and every i, points in groups { is_permutation(points, others[i]) }
  claim identical(fit(groups), fit(others))
  claim lead_over(1, groups) == lead_over(1, others)

  prove every i, points in groups { are_spread_alike(points, others[i]) } by {
    reordered_sums(points, others[i])
  }

  only_the_spreads_matter(groups, others)
  reordered_together(groups, others)
}

pub spec fn are_spread_alike(points: [Point], others: [Point]) -> Bool {
  points.size == others.size and spread(points) == spread(others)
}

// Moving a group up or down leaves its spread as it was.
pub proof fn height_does_not_matter(points: [Point], raised: [Point], rise: Int) {
  require points.size == raised.size
    and every i, point in points { raised[i].0 == point.0 and raised[i].1 == point.1 + rise }
  claim are_spread_alike(points, raised)

  raised_sums(points, raised, rise)
}

// The slope and its error depend on nothing but each group's size and spread.
pub proof fn only_the_spreads_matter(groups: [List<Point>], others: [List<Point>]) {
  require groups.size == others.size
    and every i, points in groups { are_spread_alike(points, others[i]) }
  claim can_be_fitted(groups) == can_be_fitted(others)
  claim xy(groups) == xy(others) and lead_over(1, groups) == lead_over(1, others)
  claim every found: Trend { found.is_of(groups) == found.is_of(others) }

  pool_alike(groups, others)
  only_columns_have_no_spread(groups)
  only_columns_have_no_spread(others)
}

// The square of the slope, and the square of its standard error, in the same units.
pub fn Trend.slope_squared(self) -> i128 { i128(@xy) * @xy * @freedom }

pub fn Trend.error_squared(self) -> i128 { @yy * @xx - i128(@xy) * @xy }
