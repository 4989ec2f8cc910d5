test "the 24 turns are all different" {
  images = turns.map(turn => turn.apply(Cell(1, 2, 3)))
  expect Set.of(images).size == 24
}

test "no turn stretches or mirrors the grid" {
  turn = each(turns)
  (a, b) = (turn.apply(Cell(1, 0, 0)), turn.apply(Cell(0, 1, 0)))
  by_right_hand = Cell(a.y * b.z - a.z * b.y, a.z * b.x - a.x * b.z, a.x * b.y - a.y * b.x)
  expect steps.has(a) and steps.has(b) and steps.has(by_right_hand)
  expect turn.apply(Cell(0, 0, 1)) == by_right_hand
}
