// Burrows, and how a family digs one over its generations.
import random { Rng }
import ./grid { Cell, Move }
import ./matching { is_handed, lays_on, mirror_image }

pub const generation_count = 6
const first_room_count = 5

// A burrow that sprawled further than this along any axis would have to be drawn too small.
const widest_span = 3

pub type Generation = Int where 1 <= it <= generation_count

pub fn room_count(generation: Generation) -> Int { first_room_count + generation - 1 }

// The rooms are in the order that they were dug, and a tunnel joins every two that touch.
pub type Burrow { pub readonly rooms: List<Cell> }
  // No burrow can be turned into its own mirror image.
  claim every move: Move { not lays_on(move, mirror_image(@rooms), @rooms) }
  // Each room opens off just one older room, so a burrow is in one piece and has no loops.
  claim every i in 1..@rooms.size { opens_off(@rooms[i], @rooms[..i]) }

fn opens_off(room: Cell, older: [Cell]) -> Bool {
  not older.has(room) and older.count(other => other.touches(room)) == 1
}

pub fn Burrow.of(rooms: [Cell]) -> Burrow? {
  claim if result is some(burrow) { burrow.rooms == rooms }

  for i in 1..rooms.size {
    if not opens_off(rooms[i], rooms[..i]) { return none }
  }

  if not is_handed(rooms) { return none }
  Burrow { rooms }
}

pub fn Burrow.mirrored(self) -> Burrow {
  claim result.rooms == mirror_image(@rooms)

  Burrow.of(mirror_image(@rooms)) else panic("a burrow's mirror image is a burrow")
}

// The two ends are positions in a burrow's list of rooms.
pub data Tunnel { from: Int, to: Int }

pub fn Burrow.tunnels(self) -> List<Tunnel> {
  var tunnels = List<Tunnel>()
  for to, room in @rooms {
    if @rooms[..to].find_where(older => older.touches(room)) is some(from) {
      tunnels.push(Tunnel { from, to })
    }
  }

  tunnels
}

// The family's home in each generation, oldest first. The same seed always gives the same homes.
pub fn homes(seed: Int) -> List<Burrow> {
  claim result.size == generation_count

  // Each generation keeps every room that it inherits, and adds one.
  claim every i in 0..result.size { result[i].rooms.size == first_room_count + i }
  claim every i in 1..result.size { adds_a_room(result[i - 1], result[i]) }

  var rng = random.new(seed)
  var home = corkscrew()
  var dug = List<Burrow>()
  for _ in 0..generation_count {
    home = home.extended(edit rng)
    dug.push(home)
  }

  dug
}

spec fn adds_a_room(before: Burrow, after: Burrow) -> Bool {
  after.rooms.size == before.rooms.size + 1 and after.rooms[..before.rooms.size] == before.rooms
}

// Every home grows from this, the smallest shape that's handed.
fn corkscrew() -> Burrow {
  rooms = [Cell(0, 0, 0), Cell(1, 0, 0), Cell(1, 1, 0), Cell(1, 1, 1)]
  Burrow.of(rooms) else panic("a corkscrew is a burrow")
}

fn Burrow.extended(self, edit rng: Rng) -> Burrow {
  claim adds_a_room(self, result)

  var sites = @building_sites()
  rng.shuffle(edit sites)
  for site in sites {
    if Burrow.of(copy @rooms + [site]) is some(larger) and larger.is_shapely() { return larger }
  }

  panic("every home has somewhere to dig")
}

fn Burrow.building_sites(self) -> List<Cell> {
  @rooms.flat_map(room => grid.steps.map(step => room.plus(step)))
}

// A home should read as a compact chain with a side passage or two, and not as a bush.
fn Burrow.is_shapely(self) -> Bool {
  doors = @rooms.map(room => @rooms.count(other => other.touches(room)))
  is_compact = @rooms.all(a => @rooms.all(b => span(a.minus(b)) <= widest_span))
  is_compact and doors.all(count => count <= 3) and 1 <= doors.count(count => count == 3) <= 2
}

fn span(offset: Cell) -> Int { max(offset.x, max(offset.y, offset.z)) }
