import vectors { vec3 }
import extra/space { Quat }
import ./burrow { Generation }
import ./grid { Cell }
import ./plaster

fn is_clear_from(eye: Point) -> Bool {
  rooms = [Cell(0, 0, 0), Cell(1, 0, 0), Cell(1, 1, 0), Cell(1, 1, 1)]
  corkscrew = Burrow.of(rooms) else panic("a corkscrew is a burrow")
  pose = Quat.rotation_between(eye, vec3(0.0, 0.0, 1.0)) else panic("the eye has a direction")
  ClearView.of(corkscrew, pose) is not none
}

test "a view along a tunnel is rejected" {
  expect not is_clear_from(each(vec3(1.0, 0.0, 0.0), vec3(0.0, -1.0, 0.0), vec3(0.1, 0.1, 1.0)))
}

test "a view that lines up two rooms with no tunnel between them is rejected" {
  expect not is_clear_from(each(vec3(1.0, 1.0, 0.0), vec3(1.0, 1.0, 1.0), vec3(-1.0, -1.0, -1.0)))
}

test "a view that puts a tunnel across the middle of a room is rejected" {
  expect not is_clear_from(vec3(1.0, 1.0, 0.5))
}

test "a view that spreads the rooms out is kept" {
  expect is_clear_from(each(vec3(1.0, -1.0, 1.0), vec3(-1.0, 1.0, -1.0)))
}

test "an outline may touch a room's patch, but not overlap it" {
  room = Disc { x: 0, y: 0, nearness: 0, radius: 360 }
  expect stays_clear(Disc { x: 340, y: -440, nearness: 0, radius: 500 }, room)
  expect not stays_clear(Disc { x: 340, y: -440, nearness: 0, radius: 501 }, room)
}

test "an outline is placed and sized by perspective, as worked out by hand" {
  // A third of the way to the eye, things look half as large again.
  expect outline(vec3(1.0, -2.0, 3.0), 0.4)
    == Disc { x: 1500, y: -3000, nearness: 3000, radius: 636 }
  expect outline(vec3(1.0, -2.0, -1.0), 0.5)
    == Disc { x: 900, y: -1800, nearness: -1000, radius: 477 }
}

fn Disc.holds(self, spot: Point) -> Bool {
  (spot.x * 1000.0 - F64(@x)).hypot(spot.y * 1000.0 - F64(@y)) <= F64(@radius)
}

test "in any pose, the plaster that's drawn stays inside its room's outline or a neck's" (
  seed: u32,
  generation: Generation,
) {
  set_time_limit(120s)
  home = burrow.homes(seed)[generation - 1]
  mesh = plaster.mold(home)
  var rng = random.new(seed)
  for _ in 0..4 {
    pose = camera.random_pose(edit rng)
    outlines = outlines_of(home, pose)
    necks = outlines[home.rooms.size..]
    for facet in mesh.filter_map(it => it.seen(pose, vec3(0.0, 0.0, 0.0))) {
      for corner in facet.corners {
        expect outlines[facet.room].holds(corner) or necks.any(neck => neck.holds(corner))
      }
    }
  }
}

test "every home has clear views to spare, among poses that digging never tried" (seed: u32) {
  set_time_limit(120s)
  var rng = random.new(1)
  poses = List.filled_by(1000, _ => camera.random_pose(edit rng))
  home = burrow.homes(seed)[5]
  expect poses.count(pose => ClearView.of(home, pose) is not none) >= 10
}
