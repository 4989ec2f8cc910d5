// Burrows, and how a family digs one over its generations.
import random { Rng }
import ./grid { Cell, Move }
import ./matching { is_handed, lays_on, mirror_image }
import ./sight

pub const generation_count = 6
const first_room_count = 5

// A burrow that sprawled further than this along any axis would have to be drawn too small.
const widest_span = 3

pub type Generation = Int where 1 <= it <= generation_count

// Every generation, and so every home, oldest first.
pub const generations: List<Generation> = [1, 2, 3, 4, 5, 6]

pub fn room_count(generation: Generation) -> Int { first_room_count + generation - 1 }

// The rooms are in the order that they were dug, and a tunnel joins every two that touch.
pub type Burrow { pub readonly rooms: List<Cell> }
  // No burrow can be turned into its own mirror image.
  claim every move: Move { not lays_on(move, mirror_image(@rooms), @rooms) }
  // Each room opens off just one older room, so a burrow is in one piece and has no loops.
  claim every i in 1..@rooms.size { opens_off(@rooms[i], @rooms[..i]) }

fn opens_off(room: Cell, older: [Cell]) -> Bool {
  claim result
    == ((every other in older { other != room }) and older.count(other => other.touches(room)) == 1)

  not older.has(room) and older.count(other => other.touches(room)) == 1
}

pub fn Burrow.of(rooms: [Cell]) -> Burrow? {
  claim if result is some(burrow) { burrow.rooms == rooms }
  claim (result is not none)
    == ((every i in 1..rooms.size { opens_off(rooms[i], rooms[..i]) }) and is_handed(rooms))

  for i in 1..rooms.size {
    if not opens_off(rooms[i], rooms[..i]) { return none }
  }

  if not is_handed(rooms) { return none }
  Burrow { rooms }
}

pub fn Burrow.mirrored(self) -> Burrow {
  claim result.rooms == mirror_image(@rooms)

  Burrow.of(mirror_image(@rooms)) else panic("a burrow's mirror image is a burrow")
}

// The two ends are positions in a burrow's list of rooms.
pub data Tunnel { from: Int, to: Int }

pub fn Burrow.tunnels(self) -> List<Tunnel> {
  // There's a tunnel between every two rooms that touch, and nowhere else.
  claim every to in 0..@rooms.size {
    every from in 0..to {
      if @rooms[from].touches(@rooms[to]) { result.has(Tunnel { from, to }) }
    }
  }

  claim every tunnel in result {
    0 <= tunnel.from < tunnel.to < @rooms.size and @rooms[tunnel.from].touches(@rooms[tunnel.to])
  }

  var tunnels = List<Tunnel>()
  for to, room in @rooms {
    if @rooms[..to].find_where(older => older.touches(room)) is some(from) {
      tunnels.push(Tunnel { from, to })
    }
  }

  tunnels
}

// The family's home in each generation, oldest first. The same seed always gives the same homes.
pub fn homes(seed: Int) -> List<Burrow> {
  claim result.size == generation_count

  // Each generation keeps every room that it inherits, and adds one.
  claim every i in 0..result.size { result[i].rooms.size == 5 + i }
  claim every i in 1..result.size { adds_a_room(result[i - 1], result[i]) }

  var rng = random.new(seed)
  last = corkscrew().grown_to(room_count(generation_count), edit rng)
    else panic("some way of digging works")
  List.filled_by(generation_count, i => last.as_it_was(first_room_count + i))
}

spec fn adds_a_room(before: Burrow, after: Burrow) -> Bool {
  after.rooms.size == before.rooms.size + 1 and after.rooms[..before.rooms.size] == before.rooms
}

// Every home grows from this, the smallest shape that's handed.
fn corkscrew() -> Burrow {
  rooms = [Cell(0, 0, 0), Cell(1, 0, 0), Cell(1, 1, 0), Cell(1, 1, 1)]
  Burrow.of(rooms) else panic("a corkscrew is a burrow")
}

fn Burrow.as_it_was(self, size: Int) -> Burrow {
  claim result.rooms == @rooms[..size]

  Burrow.of(@rooms[..size]) else panic("a home is a burrow at every stage")
}

// This backs out of dead ends and tries every site, so if it succeeds for one seed, it does for
// all.
fn Burrow.grown_to(self, size: Int, edit rng: Rng) -> Burrow? {
  if @rooms.size == size { return self }
  var sites = @building_sites()
  rng.shuffle(edit sites)
  for site in sites {
    larger = @with_room(site) else continue
    if larger.grown_to(size, edit rng) is some(grown) { return grown }
  }

  none
}

fn Burrow.with_room(self, site: Cell) -> Burrow? {
  larger = try Burrow.of(copy @rooms + [site])
  if larger.is_shapely() and sight.is_easy_to_see(larger) { larger } else { none }
}

fn Burrow.building_sites(self) -> List<Cell> {
  @rooms.flat_map(room => grid.steps.map(step => room.plus(step)))
}

// A home should read as a compact chain with a side passage or two, and not as a bush.
fn Burrow.is_shapely(self) -> Bool {
  doors = @rooms.map(room => @rooms.count(other => other.touches(room)))
  is_compact = @rooms.all(a => @rooms.all(b => span(a.minus(b)) <= widest_span))
  is_compact and doors.all(count => count <= 3) and 1 <= doors.count(count => count == 3) <= 2
}

fn span(offset: Cell) -> Int { max(offset.x, max(offset.y, offset.z)) }
