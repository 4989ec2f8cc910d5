const corkscrew: List<Cell> = [Cell(0, 0, 0), Cell(1, 0, 0), Cell(1, 1, 0), Cell(1, 1, 1)]

test "a corkscrew is handed, wherever it lies and in whatever order its rooms come" {
  expect is_handed(corkscrew)
  expect is_handed(corkscrew.reversed().map(room => room.plus(Cell(7, -3, 2))))
}

test "a flat shape isn't handed, since it can be flipped over" {
  expect not is_handed([Cell(0, 0, 0), Cell(1, 0, 0), Cell(2, 0, 0), Cell(2, 1, 0)])
  expect not is_handed([Cell(4, 4, 4)])
  expect not is_handed([])
}

test "a tripod isn't handed, though its mirror lies across the grid" {
  expect not is_handed([Cell(0, 0, 0), Cell(1, 0, 0), Cell(0, 1, 0), Cell(0, 0, 1)])
}

test "a shape with a center of symmetry isn't handed, though it has no mirror plane" {
  arm = [Cell(1, 0, 0), Cell(1, 1, 0), Cell(1, 1, 1)]
  center = Cell(0, 0, 0)
  expect not is_handed(arm.flat_map(room => [room, center.minus(room)]) + [center])
}

test "a corkscrew fits itself in two ways, since it's the same from either end" {
  fits = closest_fits(corkscrew, corkscrew)
  landings = fits.map(fit => corkscrew.map(room => fit.apply(room)))
  expect landings == [corkscrew, corkscrew.reversed()]
}

test "at best, three rooms of a corkscrew lie on its mirror image" {
  twin = mirror_image(corkscrew)
  fits = closest_fits(twin, corkscrew)
  expect fits.size > 0
  expect fits.all(fit => twin.count(room => corkscrew.has(fit.apply(room))) == 3)
}

type Near = Int where 0 <= it <= 2
type Places = List<(Near, Near, Near)> where 1 <= it.size <= 6

fn shape(places: Places) -> List<Cell> {
  var rooms = List<Cell>()
  for (x, y, z) in places {
    if not rooms.has(Cell(x, y, z)) { rooms.push(Cell(x, y, z)) }
  }

  rooms
}

test "the closest fits are those that a search of every turn and slide finds" (
  a: Places,
  b: Places,
) {
  set_time_limit(120s)
  (moved, fixed) = (shape(a), shape(b))
  var best = List<Move>(), most = 0
  for turn in grid.turns {
    // Any longer slide would part the two shapes altogether.
    for i in 0..7 * 7 * 7 {
      move = Move { turn, shift: Cell(i % 7 - 2, i / 7 % 7 - 2, i / 49 - 2) }
      landed = moved.count(room => fixed.has(move.apply(room)))
      if landed > most { best.clear() }
      if landed >= most { best.push(move) }
      most = max(most, landed)
    }
  }

  found = Set.of(closest_fits(moved, fixed))
  expect found.size == best.size and best.all(move => found.has(move))
}
