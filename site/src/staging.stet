// Where each cast hangs, and what color its rooms are, at each moment of the game.
import vectors { Vec3, vec3 }

import ./burrow { Burrow }
import ./camera { Point, Pose }
import ./pair { Pair }

// Red, green and blue, from 0 to 255.
pub type Color = Vec3<F64>

const bare_plaster = vec3(252.0, 244.0, 226.0)

// `place` is how far across the stage the cast hangs, from 0 to 1. `shift` moves it off its pivot.
pub data Cast {
  burrow: Burrow,
  pose: Pose,
  place: F64,
  colors: List<Color>,
  shift: Point = vec3(0.0, 0.0, 0.0),
}

fn bare_cast(burrow: Burrow, pose: Pose, place: F64) -> Cast {
  Cast { burrow, pose, place, colors: List.filled(burrow.rooms.size, bare_plaster) }
}

pub fn side_by_side(pair: Pair) -> List<Cast> {
  [
    bare_cast(pair.left.burrow, pair.left.pose, 0.25),
    bare_cast(pair.right.burrow, pair.right.pose, 0.75),
  ]
}
