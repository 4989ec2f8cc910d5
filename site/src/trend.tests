test "matches a fit that was worked out by hand" {
  found = fit([(1, 2), (2, 4), (3, 5), (4, 4), (5, 5)]) else panic("there are enough points")
  expect found.line.slope.is_near(0.6, 1e-9) and found.line.intercept.is_near(2.2, 1e-9)
  expect found.slope_error.is_near(0.282843, 1e-6)
}

test "too few points, or points in one column, have no trend" {
  expect fit([]) is none
  expect fit([(1, 1), (2, 2)]) is none
  expect fit([(7, 1), (7, 2), (7, 9)]) is none
}
