// The exact grid that rooms are dug on, and the ways to move something rigid about on it.

pub data Cell { x: Int, y: Int, z: Int }

pub fn Cell.new(x: Int, y: Int, z: Int) -> Cell { Cell { x, y, z } }

pub fn Cell.plus(self, other: Cell) -> Cell { Cell(@x + other.x, @y + other.y, @z + other.z) }

pub fn Cell.minus(self, other: Cell) -> Cell { Cell(@x - other.x, @y - other.y, @z - other.z) }

pub fn Cell.mirrored(self) -> Cell { Cell(-@x, @y, @z) }

pub fn Cell.touches(self, other: Cell) -> Bool {
  claim result == (squared_distance(self, other) == 1)

  (@x - other.x).abs() + (@y - other.y).abs() + (@z - other.z).abs() == 1
}

// The steps from a cell to the six that it touches.
pub const steps: List<Cell> = [
  Cell(1, 0, 0), Cell(-1, 0, 0), Cell(0, 1, 0), Cell(0, -1, 0), Cell(0, 0, 1), Cell(0, 0, -1),
]

pub type Side = top | bottom | right | left | front | back
pub type Spin = zero | quarter | half | three_quarters

// A die can be set down in 24 ways: with any of six sides up, and then spun to face any of four.
pub data Turn { up: Side = :top, spin: Spin = :zero }

pub const turns = Side.all.flat_map(up => Spin.all.map(spin => Turn { up, spin }))

pub fn Turn.apply(self, cell: Cell) -> Cell { spun(tipped(cell, @up), @spin) }

fn tipped(cell: Cell, up: Side) -> Cell {
  match up {
    :top => cell
    :bottom => Cell(cell.x, -cell.y, -cell.z)
    :right => Cell(-cell.y, cell.x, cell.z)
    :left => Cell(cell.y, -cell.x, cell.z)
    :front => Cell(cell.x, cell.z, -cell.y)
    :back => Cell(cell.x, -cell.z, cell.y)
  }
}

fn spun(cell: Cell, spin: Spin) -> Cell {
  match spin {
    :zero => cell
    :quarter => Cell(cell.z, cell.y, -cell.x)
    :half => Cell(-cell.x, cell.y, -cell.z)
    :three_quarters => Cell(-cell.z, cell.y, cell.x)
  }
}

// A turn, and then a slide.
pub data Move { turn: Turn, shift: Cell }

pub fn Move.apply(self, cell: Cell) -> Cell {
  spec turned = @turn.apply(cell)
  claim (result.x, result.y, result.z)
    == (turned.x + @shift.x, turned.y + @shift.y, turned.z + @shift.z)

  @turn.apply(cell).plus(@shift)
}

// The one move with this turn that carries `from` to `to`.
pub fn Move.carrying(turn: Turn, from: Cell, to: Cell) -> Move {
  Move { turn, shift: to.minus(turn.apply(from)) }
}

spec fn squared_distance(a: Cell, b: Cell) -> Int {
  (a.x - b.x) * (a.x - b.x) + (a.y - b.y) * (a.y - b.y) + (a.z - b.z) * (a.z - b.z)
}

// The signed volume that three cells span with the origin. Its sign tells left from right.
spec fn volume(a: Cell, b: Cell, c: Cell) -> Int {
  a.x * (b.y * c.z - b.z * c.y) - a.y * (b.x * c.z - b.z * c.x) + a.z * (b.x * c.y - b.y * c.x)
}

spec fn can_be_negated(cell: Cell) -> Bool { min(cell.x, min(cell.y, cell.z)) > Int.min_value() }

// The claims about burrows call `mirrored` and `apply` just as the code does, so these say what
// those have to be.
pub proof fn a_mirror_swaps_left_and_right(a: Cell, b: Cell, c: Cell) {
  require can_be_negated(a) and can_be_negated(b) and can_be_negated(c)
  claim squared_distance(a.mirrored(), b.mirrored()) == squared_distance(a, b)
  claim volume(a.mirrored(), b.mirrored(), c.mirrored()) == -volume(a, b, c)
}

pub proof fn a_turn_keeps_shape_and_hand(turn: Turn, a: Cell, b: Cell, c: Cell) {
  require can_be_negated(a) and can_be_negated(b) and can_be_negated(c)
  claim squared_distance(turn.apply(a), turn.apply(b)) == squared_distance(a, b)
  claim volume(turn.apply(a), turn.apply(b), turn.apply(c)) == volume(a, b, c)
}

pub proof fn the_steps_reach_just_the_cells_that_touch(cell: Cell) {
  claim steps.has(cell) == (squared_distance(cell, Cell(0, 0, 0)) == 1)
}

// No rotation of the grid is left out. Wherever one sends the x and y axes, so long as they stay at
// right angles, some turn sends them there too, with the z axis following by the right-hand rule.
pub proof fn every_rotation_is_a_turn(a: Cell, b: Cell) {
  require steps.has(a) and steps.has(b) and a.x * b.x + a.y * b.y + a.z * b.z == 0
  claim any turn in turns {
    c = turn.apply(Cell(0, 0, 1))
    turn.apply(Cell(1, 0, 0)) == a
      and turn.apply(Cell(0, 1, 0)) == b
      and c.x == a.y * b.z - a.z * b.y
      and c.y == a.z * b.x - a.x * b.z
      and c.z == a.x * b.y - a.y * b.x
  }
}
