// Where the parts of a hanging cast appear. Lengths are in steps of the grid, measured from the
// middle of the cast, with y up and z toward the eye.
import random { Rng }
import vectors { Vec3, vec3 }
import extra/space { Mat3, Quat }
import ./grid { Cell, Turn }

pub type Point = Vec3<F64>
pub type Pose = Quat<F64>

// Without perspective, a cast could be seen inside out, and that looks like its mirror image.
pub const eye_distance = 9.0

pub fn point_of(cell: Cell) -> Point { vec3(F64(cell.x), F64(cell.y), F64(cell.z)) }

// A cast turns about the mean of its rooms.
pub fn middle(rooms: [Cell]) -> Point {
  total = Cell(rooms.sum(room => room.x), rooms.sum(room => room.y), rooms.sum(room => room.z))
  point_of(total) / F64(rooms.size)
}

pub fn centers(rooms: [Cell], pose: Pose) -> List<Point> {
  pivot = middle(rooms)
  rooms.map(room => pose.rotate(point_of(room) - pivot))
}

// How much larger something looks here than it would at the middle of the cast.
pub fn magnification(point: Point) -> F64 { eye_distance / (eye_distance - point.z) }

// How large a ball about the pivot looks. Whatever is inside it stays within this, in any pose.
pub fn outline_radius(radius: F64) -> F64 {
  radius * eye_distance / (eye_distance * eye_distance - radius * radius).sqrt()
}

// Applies perspective to x and y, and keeps the depth.
pub fn project(point: Point) -> Point {
  scale = magnification(point)
  vec3(point.x * scale, point.y * scale, point.z)
}

pub fn rotation(axis: Point, degrees: F64) -> Pose {
  Quat.from_rotation_vector(axis.normalize_or_zero() * degrees.to_radians())
}

pub fn pose_of(turn: Turn) -> Pose {
  axes = Mat3 {
    x: point_of(turn.apply(Cell(1, 0, 0))),
    y: point_of(turn.apply(Cell(0, 1, 0))),
    z: point_of(turn.apply(Cell(0, 0, 1))),
  }

  Quat.from_mat3(axes) else panic("every turn is a rotation")
}

// The least turn that takes one pose to the other, from 0 to 180.
pub fn degrees_between(a: Pose, b: Pose) -> F64 {
  b.times(a.inverse()).to_rotation_vector().length().to_degrees()
}

pub fn random_pose(edit rng: Rng) -> Pose {
  parts = [rng.normal(), rng.normal(), rng.normal(), rng.normal()]
  Quat { parts }.normalize() else Quat.identity()
}
