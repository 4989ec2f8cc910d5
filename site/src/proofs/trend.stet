// Rules that compare two fits, and then the lemmas that proofs use.
part of trend

// Putting a group's points in another order changes nothing.
pub proof fn order_does_not_matter(groups: [List<DataPoint>], others: [List<DataPoint>]) {
  require groups.size == others.size
    and every i, points in groups { is_permutation(points, others[i]) }
  claim identical(fit(groups), fit(others))
  claim lead_over(1, groups) == lead_over(1, others)

  prove every i, points in groups { are_spread_alike(points, others[i]) } by {
    reordered_sums(points, others[i])
  }

  only_the_spreads_matter(groups, others)
  reordered_together(groups, others)
}

pub spec fn are_spread_alike(points: [DataPoint], others: [DataPoint]) -> Bool {
  points.size == others.size and spread(points) == spread(others)
}

// Moving a group up or down leaves its spread as it was.
pub proof fn height_does_not_matter(points: [DataPoint], raised: [DataPoint], rise: Int) {
  require points.size == raised.size
    and every i, point in points { raised[i].0 == point.0 and raised[i].1 == point.1 + rise }
  claim are_spread_alike(points, raised)

  raised_sums(points, raised, rise)
}

// The slope and its error depend on nothing but each group's size and spread.
pub proof fn only_the_spreads_matter(groups: [List<DataPoint>], others: [List<DataPoint>]) {
  require groups.size == others.size
    and every i, points in groups { are_spread_alike(points, others[i]) }
  claim can_be_fitted(groups) == can_be_fitted(others)
  claim xy(groups) == xy(others) and lead_over(1, groups) == lead_over(1, others)
  claim every found: Trend { found.is_of(groups) == found.is_of(others) }

  pool_alike(groups, others)
  only_columns_have_no_spread(groups)
  only_columns_have_no_spread(others)
}

proof fn only_columns_have_no_spread(groups: [List<DataPoint>]) {
  claim pooled(groups).xx >= 0
  claim (pooled(groups).xx == 0) == every points in groups { is_one_column(points) }

  last = groups.last() else return
  only_columns_have_no_spread(groups[..groups.size - 1])
  only_one_column_has_no_spread(last)
}

proof fn only_one_column_has_no_spread(points: [DataPoint]) {
  claim spread(points).xx >= 0
  claim (spread(points).xx == 0) == is_one_column(points)

  last = points.last() else return
  rest = points[..points.size - 1]
  only_one_column_has_no_spread(rest)
  squared_gaps(rest, last.0)
}

// This is what a point at `x` adds to xx.
proof fn squared_gaps(points: [DataPoint], x: Int) {
  spec total = points.sum(p => p.0 * p.0) - 2 * x * points.sum(p => p.0) + points.size * x * x
  claim total >= 0
  claim (total == 0) == every point in points { point.0 == x }

  if points.size > 0 { squared_gaps(points[..points.size - 1], x) }
}

proof fn pool_alike(groups: [List<DataPoint>], others: [List<DataPoint>]) {
  require groups.size == others.size
    and every i, points in groups { are_spread_alike(points, others[i]) }
  claim denominator(groups) == denominator(others) and pooled(groups) == pooled(others)
  claim count(groups) == count(others) and freedom(groups) == freedom(others)

  if groups.size > 0 {
    pool_alike(groups[..groups.size - 1], others[..others.size - 1])
  }
}

proof fn raised_sums(points: [DataPoint], raised: [DataPoint], rise: Int) {
  require points.size == raised.size
    and every i, point in points { raised[i].0 == point.0 and raised[i].1 == point.1 + rise }
  claim raised.sum(p => p.0) == points.sum(p => p.0)
  claim raised.sum(p => p.0 * p.0) == points.sum(p => p.0 * p.0)
  claim raised.sum(p => p.1) == points.sum(p => p.1) + points.size * rise
  claim raised.sum(p => p.0 * p.1) == points.sum(p => p.0 * p.1) + rise * points.sum(p => p.0)
  claim raised.sum(p => p.1 * p.1)
    == points.sum(p => p.1 * p.1) + 2 * rise * points.sum(p => p.1) + points.size * rise * rise

  if points.size > 0 {
    raised_sums(points[..points.size - 1], raised[..raised.size - 1], rise)
  }
}

proof fn reordered_sums(points: [DataPoint], others: [DataPoint]) {
  require is_permutation(points, others)
  claim are_spread_alike(points, others)
}

proof fn reordered_together(groups: [List<DataPoint>], others: [List<DataPoint>]) {
  require groups.size == others.size
    and every i, points in groups { is_permutation(points, others[i]) }
  claim is_permutation(groups.flat_map(points => points), others.flat_map(points => points))

  if groups.size > 0 {
    reordered_together(groups[..groups.size - 1], others[..others.size - 1])
  }
}
