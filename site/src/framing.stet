// Fits casts onto a stage of any size.
import vectors { Vec2, vec2 }

import ./camera { Point }
import ./staging { Cast }

// The stage's size in CSS pixels.
pub data Frame { width: F64, height: F64 }

// How far down the stage the ground is. The casts hang below it.
pub fn Frame.ground(self) -> F64 { @height * 0.17 }

// Pixels to a step of the grid.
pub fn Frame.scale_for(self, cast: Cast) -> F64 {
  min(@width / 4.0, (@height - @ground()) / 2.0) / cast.reach
}

// Where the cast's pivot is, in pixels.
pub fn Frame.origin_of(self, cast: Cast) -> Vec2<F64> {
  vec2(@width * cast.place, (@ground() + @height) / 2.0)
}

// Where the center of each room is, in pixels.
pub fn Frame.room_spots(self, cast: Cast) -> List<Vec2<F64>> {
  (origin, scale) = (@origin_of(cast), @scale_for(cast))
  centers = camera.centers(cast.burrow.rooms, cast.pose)
  centers.map(center => pixel_of(camera.project(center + cast.shift), origin, scale))
}

pub fn pixel_of(projected: Point, origin: Vec2<F64>, scale: F64) -> Vec2<F64> {
  origin + vec2(projected.x, -projected.y) * scale
}
