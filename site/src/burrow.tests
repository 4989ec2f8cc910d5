test "homes have from five rooms to ten, with a tunnel to each room but the first" {
  family = homes(7)
  expect family.map(home => home.rooms.size) == [5, 6, 7, 8, 9, 10]
  expect family.map(home => home.tunnels().size) == [4, 5, 6, 7, 8, 9]
  expect family == homes(7) and family != homes(8)
}

test "rooms that are repeated, cut off, in a loop or flat don't make a burrow" {
  start = corkscrew().rooms
  expect Burrow.of(start + [Cell(-1, 0, 0)]) is not none
  expect Burrow.of(start + [Cell(0, 0, 0)]) is none
  expect Burrow.of(start + [Cell(5, 5, 5)]) is none
  expect Burrow.of(start + [Cell(0, 1, 0)]) is none
  expect Burrow.of(start[..3]) is none
}

test "a room that would cancel the twist is refused" {
  expect Burrow.of(corkscrew().rooms + [Cell(1, 1, -1)]) is none
}

fn squared_distance(a: Cell, b: Cell) -> Int {
  (a.x - b.x).pow(2) + (a.y - b.y).pow(2) + (a.z - b.z).pow(2)
}

// The signed volume that the first four rooms span. A mirror changes its sign, and no turn does.
fn twist(rooms: [Cell]) -> Int {
  (a, b, c) = (rooms[1].minus(rooms[0]), rooms[2].minus(rooms[0]), rooms[3].minus(rooms[0]))
  a.x * (b.y * c.z - b.z * c.y) - a.y * (b.x * c.z - b.z * c.x) + a.z * (b.x * c.y - b.y * c.x)
}

// A second opinion that knows nothing of the 24 turns. It looks for a way to send the rooms to each
// other that keeps every distance and reverses the twist.
fn is_own_mirror_image(rooms: [Cell], images: List<Cell> = []) -> Bool {
  if images.size == rooms.size { return twist(images) == -twist(rooms) }
  distances = rooms[..images.size].map(room => squared_distance(room, rooms[images.size]))
  rooms.any(next => {
    images.map(image => squared_distance(image, next)) == distances
      and is_own_mirror_image(rooms, images + [next])
  })
}

expect is_own_mirror_image(corkscrew().rooms + [Cell(1, 1, -1)])

test "no home is its own mirror image at any angle, and each has a side passage" (seed: u32) {
  for home in homes(seed) {
    expect not is_own_mirror_image(home.rooms)
    expect home.rooms.any(room => home.rooms.count(other => other.touches(room)) == 3)
  }
}

test "a family that digs into a dead end backs out of it" {
  expect homes(each(18, 179784593)).all(home => sight.is_easy_to_see(home))
}

// Every way to dig this many more rooms, whether or not the result is handed.
fn diggings(rooms: List<Cell>, more: Int) -> List<List<Cell>> {
  if more == 0 { return [rooms] }
  sites = rooms.flat_map(room => grid.steps.map(step => room.plus(step)))
  sites.filter(site => opens_off(site, rooms)).flat_map(site => diggings(rooms + [site], more - 1))
}

test "the 24 turns and the second opinion agree on every small burrow" {
  shapes = diggings(corkscrew().rooms, each(1..=3))
  expect shapes.any(rooms => is_own_mirror_image(rooms))
  for rooms in shapes {
    expect (Burrow.of(rooms) is none) == is_own_mirror_image(rooms)
  }
}

test "a home is a compact chain, with at most two forks and no crossroads" (seed: u32) {
  rooms = homes(seed)[5].rooms
  doors = rooms.map(room => rooms.count(other => squared_distance(room, other) == 1))
  expect doors.max() == 3 and doors.count(count => count == 3) <= 2
  expect rooms.all(a => rooms.all(b => a.x - b.x <= 3 and a.y - b.y <= 3 and a.z - b.z <= 3))
}
