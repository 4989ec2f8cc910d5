import random

import ./burrow { Generation }
import ./pair { Degrees, Kind }
import ./sight { ClearView }

test "all of the plaster is inside the balls that views are judged by" {
  home = burrow.homes(each(0..8))[5]
  rooms = home.rooms.map(room => camera.point_of(room) - camera.middle(home.rooms))
  necks = home.tunnels().map(tunnel => rooms[tunnel.from].mix(rooms[tunnel.to], 0.5))
  for piece in mold(home) {
    for corner in piece.corners {
      expect (corner - rooms[piece.room]).length() <= sight.room_radius
        or necks.any(neck => (corner - neck).length() <= sight.neck_radius)
    }
  }
}

test "a mirror cast has the same lumps as its twin" {
  home = burrow.homes(1)[0]
  twin = mold(home.mirrored())
  for piece in mold(home) {
    reflected = vec3(-piece.center.x, piece.center.y, piece.center.z)
    expect twin.any(other => (other.center - reflected).length() < 1e-9)
  }
}

fn Facet.covers(self, spot: Point) -> Bool {
  turns = List.filled_by(4, i => (@corners[(i + 1) % 4] - @corners[i]).cross(spot - @corners[i]).z)
  turns.all(turn => turn >= -1e-9)
}

// For the center of each room, which room's plaster is nearest to the eye there.
fn rooms_on_top(clear: ClearView) -> List<Int?> {
  facets = mold(clear.burrow).filter_map(piece => piece.seen(clear.pose, vec3(0.0, 0.0, 0.0)))
  camera.centers(clear.burrow.rooms, clear.pose).map(center => {
    spot = camera.project(center)
    near = facets.filter(piece => (piece.center - spot).xy().length() < 0.2 and piece.covers(spot))
    near.max_by(piece => piece.center.z)?.room
  })
}

test "in the mesh of any pair, every room shows at its own center" (
  seed: u32,
  generation: Generation,
  kind: Kind,
  degrees: Degrees,
) {
  set_time_limit(120s)
  var rng = random.new(seed)
  dealt = pair.deal(burrow.homes(seed)[generation - 1], kind, degrees, edit rng)
  every_room = List.filled_by(burrow.room_count(generation), room => some(Int(room)))
  expect rooms_on_top(dealt.left) == every_room and rooms_on_top(dealt.right) == every_room
}
