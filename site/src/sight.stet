// Rejects the views of a cast that hide a room.
//
// All of a cast's plaster lies within a ball round each room and a smaller ball round the neck of
// each tunnel. A view is clear if no ball's outline reaches the patch in the middle of a room
// that's behind it. So several parts can't hide a room between them either.
import random

import ./burrow { Burrow }
import ./camera { Point, Pose }

pub const room_radius = 0.36
pub const neck_radius = 0.23

// Outlines are measured in thousandths of a step, so that comparing them is exact.
const units_per_step = 1000.0
const patch_radius = 40

// Perspective stretches a ball's outline a little toward the edge of the picture.
const stretch_allowance = 1.06

type Disc { x: Int, y: Int, nearness: Int, radius: Size }

spec fn covers(disc: Disc, x: Int, y: Int) -> Bool {
  (x - disc.x) * (x - disc.x) + (y - disc.y) * (y - disc.y) < disc.radius * disc.radius
}

// The patch is a square, which reaches `patch_radius` each way from the room's center.
spec fn leaves_patch_bare(other: Disc, room: Disc) -> Bool {
  opaque

  every x in room.x - patch_radius..=room.x + patch_radius {
    every y in room.y - patch_radius..=room.y + patch_radius { not covers(other, x, y) }
  }
}

spec fn spares(other: Disc, room: Disc) -> Bool {
  other.nearness < room.nearness or leaves_patch_bare(other, room)
}

spec fn center_of(burrow: Burrow, pose: Pose, room: Int) -> Point {
  pose.rotate(camera.point_of(burrow.rooms[room]) - camera.middle(burrow.rooms))
}

spec fn room_outline(burrow: Burrow, pose: Pose, room: Int) -> Disc {
  outline(center_of(burrow, pose, room), room_radius)
}

spec fn neck_outline(burrow: Burrow, pose: Pose, from: Int, to: Int) -> Disc {
  outline(center_of(burrow, pose, from).mix(center_of(burrow, pose, to), 0.5), neck_radius)
}

// A burrow in a pose that shows every room.
pub type ClearView { pub readonly burrow: Burrow, pub readonly pose: Pose }
  // No room is hidden by another room.
  claim every room in 0..@burrow.rooms.size {
    every other in 0..@burrow.rooms.size {
      other == room
        or spares(room_outline(@burrow, @pose, other), room_outline(@burrow, @pose, room))
    }
  }
  // Nor is one hidden by the tunnel between any two rooms that touch.
  claim every room in 0..@burrow.rooms.size {
    every to in 0..@burrow.rooms.size {
      every from in 0..to {
        if @burrow.rooms[from].touches(@burrow.rooms[to]) {
          spares(neck_outline(@burrow, @pose, from, to), room_outline(@burrow, @pose, room))
        }
      }
    }
  }

pub fn ClearView.of(burrow: Burrow, pose: Pose) -> ClearView? {
  claim if result is some(clear) { clear.burrow == burrow and identical(clear.pose, pose) }

  outlines = outlines_of(burrow, pose)
  for room in 0..burrow.rooms.size {
    invariant every done in 0..room {
      every other in 0..outlines.size { other == done or spares(outlines[other], outlines[done]) }
    }

    for other in 0..outlines.size {
      invariant every done in 0..other { done == room or spares(outlines[done], outlines[room]) }

      if other == room or outlines[other].nearness < outlines[room].nearness { continue }
      if not stays_clear(outlines[other], outlines[room]) { return none }
    }
  }

  ClearView { burrow, pose }
}

// Some burrows are so crowded that nearly every view hides a room. This asks for 8 clear views
// among the same 200 poses.
pub fn is_easy_to_see(burrow: Burrow) -> Bool {
  var rng = random.new(0), found = 0
  for _ in 0..200 {
    if ClearView.of(burrow, camera.random_pose(edit rng)) is not none { found += 1 }
    if found == 8 { return true }
  }

  false
}

fn stays_clear(other: Disc, room: Disc) -> Bool {
  claim if result { leaves_patch_bare(other, room) }

  across = max((other.x - room.x).abs() - patch_radius, 0)
  down = max((other.y - room.y).abs() - patch_radius, 0)
  across * across + down * down >= other.radius * other.radius
}

// The rooms' outlines come first, and then the necks'.
fn outlines_of(burrow: Burrow, pose: Pose) -> List<Disc> {
  claim result.size >= burrow.rooms.size
  claim every room in 0..burrow.rooms.size { result[room] == room_outline(burrow, pose, room) }
  claim every to in 0..burrow.rooms.size {
    every from in 0..to {
      if burrow.rooms[from].touches(burrow.rooms[to]) {
        any i in burrow.rooms.size..result.size {
          result[i] == neck_outline(burrow, pose, from, to)
        }
      }
    }
  }

  rooms = camera.centers(burrow.rooms, pose)
  necks = burrow.tunnels().map(tunnel => rooms[tunnel.from].mix(rooms[tunnel.to], 0.5))
  rooms.map(room => outline(room, room_radius)) + necks.map(neck => outline(neck, neck_radius))
}

fn outline(center: Point, radius: F64) -> Disc {
  spot = camera.project(center) * units_per_step
  size = radius * camera.magnification(center) * stretch_allowance * units_per_step
  Disc { x: whole(spot.x), y: whole(spot.y), nearness: whole(spot.z), radius: whole(size) }
}

fn whole(length: F64) -> Int { length.round().to_int() else panic("a cast reaches the eye") }
