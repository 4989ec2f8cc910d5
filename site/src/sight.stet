// Rejects the views of a cast that hide a room.
//
// All of a cast's plaster lies within a ball round each room and a smaller ball round the neck of
// each tunnel. A view is clear if no ball's outline reaches the patch in the middle of a room
// that's behind it. So several parts can't hide a room between them either.
import random

import ./burrow { Burrow }
import ./camera { Point, Pose }

pub const room_radius = 0.36
pub const neck_radius = 0.23

// Outlines are measured in thousandths of a step, so that comparing them is exact.
const units_per_step = 1000.0
const patch_radius = 40

// Perspective stretches a ball's outline a little toward the edge of the picture.
const stretch_allowance = 1.06

type Disc { x: Int, y: Int, nearness: Int, radius: Size }

spec fn covers(disc: Disc, x: Int, y: Int) -> Bool {
  (x - disc.x) * (x - disc.x) + (y - disc.y) * (y - disc.y) < disc.radius * disc.radius
}

// The patch is a square, which reaches `patch_radius` each way from the room's center.
spec fn leaves_patch_bare(other: Disc, room: Disc) -> Bool {
  every x in room.x - patch_radius..=room.x + patch_radius {
    every y in room.y - patch_radius..=room.y + patch_radius { not covers(other, x, y) }
  }
}

// A burrow in a pose that shows every room. The rooms' outlines come first, and then the necks'.
pub type ClearView { pub readonly burrow: Burrow, pub readonly pose: Pose, outlines: List<Disc> }
  claim @burrow.rooms.size <= @outlines.size
  claim every room in 0..@burrow.rooms.size {
    every other in 0..@outlines.size {
      if other != room and @outlines[other].nearness >= @outlines[room].nearness {
        leaves_patch_bare(@outlines[other], @outlines[room])
      }
    }
  }

pub fn ClearView.of(burrow: Burrow, pose: Pose) -> ClearView? {
  claim if result is some(clear) { clear.burrow == burrow }

  outlines = outlines_of(burrow, pose)
  for room in 0..burrow.rooms.size {
    for other in 0..outlines.size {
      if other == room or outlines[other].nearness < outlines[room].nearness { continue }
      if not stays_clear(outlines[other], outlines[room]) { return none }
    }
  }

  ClearView { burrow, pose, outlines }
}

// Some burrows are so crowded that nearly every view hides a room. This asks for 8 clear views
// among the same 200 poses.
pub fn is_easy_to_see(burrow: Burrow) -> Bool {
  var rng = random.new(0), found = 0
  for _ in 0..200 {
    if ClearView.of(burrow, camera.random_pose(edit rng)) is not none { found += 1 }
    if found == 8 { return true }
  }

  false
}

fn stays_clear(other: Disc, room: Disc) -> Bool {
  claim if result { leaves_patch_bare(other, room) }

  across = max((other.x - room.x).abs() - patch_radius, 0)
  down = max((other.y - room.y).abs() - patch_radius, 0)
  across * across + down * down >= other.radius * other.radius
}

fn outlines_of(burrow: Burrow, pose: Pose) -> List<Disc> {
  rooms = camera.centers(burrow.rooms, pose)
  necks = burrow.tunnels().map(tunnel => rooms[tunnel.from].mix(rooms[tunnel.to], 0.5))
  rooms.map(room => outline(room, room_radius)) + necks.map(neck => outline(neck, neck_radius))
}

fn outline(center: Point, radius: F64) -> Disc {
  spot = camera.project(center) * units_per_step
  size = radius * camera.magnification(center) * stretch_allowance * units_per_step
  Disc { x: whole(spot.x), y: whole(spot.y), nearness: whole(spot.z), radius: whole(size) }
}

fn whole(length: F64) -> Int { length.round().to_int() else panic("a cast reaches the eye") }
