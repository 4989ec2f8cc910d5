test "matches a fit that was worked out by hand" {
  found = fit([[(1, 2), (2, 4), (3, 5), (4, 4), (5, 5)]]) else panic("there are enough points")
  expect found.line.slope.is_near(0.6, 1e-9) and found.line.intercept.is_near(2.2, 1e-9)

  // The slope's standard error is the root of 0.08, and 0.6² is 4.5 times 0.08.
  expect found.scaled_error_squared() > 0
    and 2 * found.scaled_slope_squared() == 9 * found.scaled_error_squared()
}

test "too few points, or points in one column, have no trend" {
  expect fit([]) is none and fit([[]]) is none
  expect fit([[(1, 1), (2, 2)]]) is none
  expect fit([[(7, 1), (7, 2), (7, 9)]]) is none
}

test "the largest game's sums are as large as Trend's comment says, and only yy passes an Int" {
  home = List.filled_by(32, i => (i % 2 * 180, i % 2 * 45_000))
  found = fit(List.filled(6, home)) else panic("there are enough points")
  size_product = 32.pow(6)
  expect found.xx == 192 * 90 * 90 * size_product and found.xy == 192 * 90 * 22_500 * size_product
  expect found.yy == i128(192 * 22_500 * 22_500) * size_product and found.yy > Int.max_value()
  expect F64(found.scaled_slope_squared()).is_near(3.2e37, 0.1e37)
}

type Drawn { x: u8, y: u16 }

test "a line is the one that least squares defines, and its error comes from what's left over" (
  drawn: List<Drawn>,
) {
  points = drawn.map(point => (Int(point.x), Int(point.y)))
  found = fit([points]) else return
  mean_x = F64(points.sum(point => point.0)) / F64(points.size)
  var total = 0.0, tilt = 0.0, squares = 0.0, width = 0.0
  for (x, y) in points {
    (miss, offset) = (F64(y) - found.line.at(F64(x)), F64(x) - mean_x)
    total += miss
    tilt += miss * offset
    squares += miss * miss
    width += offset * offset
  }

  // No shift or tilt of the line would bring it nearer to the points.
  expect total.is_near(0.0, 1e-4) and tilt.is_near(0.0, 1e-4)

  unit = F64(found.xx) * F64(points.size - 2).sqrt()
  error = (squares / F64(points.size - 2) / width).sqrt()
  expect (F64(found.scaled_error_squared()).sqrt() / unit).is_near(error, 1e-6)
  expect (F64(found.scaled_slope_squared()).sqrt() / unit).is_near(found.line.slope.abs(), 1e-6)
}
