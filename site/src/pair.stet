// The two casts that the player compares.
import random { Rng }
import vectors { vec3 }

import ./burrow { Burrow }
import ./camera { Point, Pose }
import ./grid { Move }
import ./matching
import ./sight { ClearView }

pub type Kind = same | mirror
pub type Degrees = Int where 0 <= it <= 180

// `fit` lays the right cast on the left one. For mirror images, it lays as many rooms as can be.
// Where several moves do equally well, it's the one that needs the least turning.
pub type Pair {
  pub readonly kind: Kind,
  pub readonly left: ClearView,
  pub readonly right: ClearView,
  pub readonly fit: Move,
}
  claim if @kind == :same { @right.burrow.rooms == @left.burrow.rooms }
  claim if @kind == :mirror {
    @right.burrow.rooms == matching.mirror_image(@left.burrow.rooms)
  }
  // Nobody is marked wrong for finding a way to turn the casts that the game didn't think of.
  claim if @kind == :mirror {
    every move: Move {
      not matching.lays_on(move, @right.burrow.rooms, @left.burrow.rooms)
    }
  }

// The right cast's pose once it has turned onto the left one.
pub fn Pair.settled_pose(self) -> Pose { pose_after(@fit, @left.pose) }

fn pose_after(fit: Move, left: Pose) -> Pose { left.times(camera.pose_of(fit.turn)) }

pub fn Pair.degrees(self) -> Degrees {
  camera.degrees_between(@right.pose, @settled_pose()).round().to_int()
    else panic("an angle is a number")
}

// For each room of the right cast, whether it comes to lie on a room of the left one.
pub fn Pair.right_matches(self) -> List<Bool> {
  @right.burrow.rooms.map(room => @left.burrow.rooms.has(@fit.apply(room)))
}

pub fn Pair.left_matches(self) -> List<Bool> {
  landings = @right.burrow.rooms.map(room => @fit.apply(room))
  @left.burrow.rooms.map(room => landings.has(room))
}

const candidate_count = 20
const attempts_per_angle = 5000
const most_attempts = 36 * attempts_per_angle

// Hangs two casts about `degrees` apart. A burrow that fits in several ways may have a shortcut, so
// this tries a few pairs and keeps the one whose true angle is nearest.
pub fn deal(home: Burrow, kind: Kind, degrees: Degrees, edit rng: Rng) -> Pair {
  claim result.kind == kind and result.left.burrow == home

  twin = if kind == :same { home } else { home.mirrored() }
  fits = matching.closest_fits(twin.rooms, home.rooms)
  var best: Pair? = none
  for _ in 0..candidate_count {
    (left, right) = clear_views(home, twin, fits, degrees, edit rng)
    pair = Pair { kind, left, right, fit: nearest_fit(fits, left.pose, right.pose) }
    if pair.degrees() >= degrees { return pair }

    // A shortcut can only make the angle smaller.
    if pair.degrees() > (best?.degrees() else -1) { best = pair }
  }

  best else panic("there is at least one candidate")
}

fn clear_views(
  home: Burrow,
  twin: Burrow,
  fits: [Move],
  degrees: Degrees,
  edit rng: Rng,
) -> (ClearView, ClearView) {
  claim result.0.burrow == home and result.1.burrow == twin

  for attempt in 0..most_attempts {
    // A cast and its mirror image may have no clear views this close together, so the angle widens
    // if none turn up.
    angle = degrees + 5 * (attempt / attempts_per_angle)
    pose = camera.random_pose(edit rng)
    left = ClearView.of(home, pose) else continue
    settled = pose_after(fits[rng.below(fits.size)], pose)
    turned = camera.rotation(random_axis(edit rng), F64(angle)).times(settled)
    if ClearView.of(twin, turned) is some(right) { return (left, right) }
  }

  panic("every home has clear views")
}

fn nearest_fit(fits: [Move], left: Pose, right: Pose) -> Move {
  fits.min_by(fit => camera.degrees_between(right, pose_after(fit, left)))
    else panic("some move fits best")
}

fn random_axis(edit rng: Rng) -> Point { vec3(rng.normal(), rng.normal(), rng.normal()) }
