// Lemmas for the claims in trend.stet.
part of trend

proof fn only_columns_have_no_spread(groups: [List<Point>]) {
  claim pooled(groups).xx >= 0
  claim (pooled(groups).xx == 0) == every points in groups { is_one_column(points) }

  last = groups.last() else return
  only_columns_have_no_spread(groups[..groups.size - 1])
  only_one_column_has_no_spread(last)
}

proof fn only_one_column_has_no_spread(points: [Point]) {
  claim spread(points).xx >= 0
  claim (spread(points).xx == 0) == is_one_column(points)

  last = points.last() else return
  rest = points[..points.size - 1]
  only_one_column_has_no_spread(rest)
  squared_gaps(rest, last.0)
}

// This is what a point at `x` adds to xx.
proof fn squared_gaps(points: [Point], x: Int) {
  spec total = points.sum(p => p.0 * p.0) - 2 * x * points.sum(p => p.0) + points.size * x * x
  claim total >= 0
  claim (total == 0) == every point in points { point.0 == x }

  if points.size > 0 { squared_gaps(points[..points.size - 1], x) }
}

proof fn pool_alike(groups: [List<Point>], others: [List<Point>]) {
  require groups.size == others.size
    and every i, points in groups { are_spread_alike(points, others[i]) }
  claim denominator(groups) == denominator(others) and pooled(groups) == pooled(others)
  claim count(groups) == count(others) and freedom(groups) == freedom(others)

  if groups.size > 0 {
    pool_alike(groups[..groups.size - 1], others[..others.size - 1])
  }
}

proof fn raised_sums(points: [Point], raised: [Point], rise: Int) {
  require points.size == raised.size
    and every i, point in points { raised[i].0 == point.0 and raised[i].1 == point.1 + rise }
  claim raised.sum(p => p.0) == points.sum(p => p.0)
  claim raised.sum(p => p.0 * p.0) == points.sum(p => p.0 * p.0)
  claim raised.sum(p => p.1) == points.sum(p => p.1) + points.size * rise
  claim raised.sum(p => p.0 * p.1) == points.sum(p => p.0 * p.1) + rise * points.sum(p => p.0)
  claim raised.sum(p => p.1 * p.1)
    == points.sum(p => p.1 * p.1) + 2 * rise * points.sum(p => p.1) + points.size * rise * rise

  if points.size > 0 {
    raised_sums(points[..points.size - 1], raised[..raised.size - 1], rise)
  }
}

proof fn reordered_sums(points: [Point], others: [Point]) {
  require is_permutation(points, others)
  claim are_spread_alike(points, others)
}

proof fn reordered_together(groups: [List<Point>], others: [List<Point>]) {
  require groups.size == others.size
    and every i, points in groups { is_permutation(points, others[i]) }
  claim is_permutation(groups.flat_map(points => points), others.flat_map(points => points))

  if groups.size > 0 {
    reordered_together(groups[..groups.size - 1], others[..others.size - 1])
  }
}
