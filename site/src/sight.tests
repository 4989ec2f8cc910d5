import vectors { vec3 }
import extra/space { Quat }
import ./grid { Cell }

fn is_clear_from(eye: Point) -> Bool {
  rooms = [Cell(0, 0, 0), Cell(1, 0, 0), Cell(1, 1, 0), Cell(1, 1, 1)]
  corkscrew = Burrow.of(rooms) else panic("a corkscrew is a burrow")
  pose = Quat.rotation_between(eye, vec3(0.0, 0.0, 1.0)) else panic("the eye has a direction")
  ClearView.of(corkscrew, pose) is not none
}

test "a view along a tunnel is rejected" {
  expect not is_clear_from(each(vec3(1.0, 0.0, 0.0), vec3(0.0, -1.0, 0.0), vec3(0.1, 0.1, 1.0)))
}

test "a view that lines up two rooms with no tunnel between them is rejected" {
  expect not is_clear_from(each(vec3(1.0, 1.0, 0.0), vec3(1.0, 1.0, 1.0), vec3(-1.0, -1.0, -1.0)))
}

test "a view that puts a tunnel across the middle of a room is rejected" {
  expect not is_clear_from(vec3(1.0, 1.0, 0.5))
}

test "a view that spreads the rooms out is kept" {
  expect is_clear_from(each(vec3(1.0, -1.0, 1.0), vec3(-1.0, 1.0, -1.0)))
}

test "an outline may touch a room's patch, but not overlap it" {
  room = Disc { x: 0, y: 0, nearness: 0, radius: 360 }
  expect stays_clear(Disc { x: 340, y: -440, nearness: 0, radius: 500 }, room)
  expect not stays_clear(Disc { x: 340, y: -440, nearness: 0, radius: 501 }, room)
}
