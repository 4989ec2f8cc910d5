// Where each cast hangs, and what color its rooms are, at each moment of the game.
import vectors { Vec3, vec3 }
import extra/space { Quat }

import ./burrow { Burrow }
import ./camera { Point, Pose }
import ./pair { Pair }
import ./sight { ClearView }

// Red, green and blue, from 0 to 255.
pub type Color = Vec3<F64>

const bare_plaster = vec3(252.0, 244.0, 226.0)
const moss = vec3(184.0, 230.0, 150.0)
const slate = vec3(120.0, 195.0, 255.0)
const rust = vec3(255.0, 140.0, 98.0)
const honey = vec3(255.0, 200.0, 84.0)

// How much of its reach a cast may fill. A lone one's margin also has to allow for perspective.
const lone_fill = 0.94
const settled_fill = 0.98

// `place` is how far across the stage the cast hangs, from 0 to 1, and the stage has room for
// `reach` steps of the grid each way from there. `shift` moves the cast off its pivot.
pub data Cast {
  burrow: Burrow,
  pose: Pose,
  place: F64,
  reach: F64,
  colors: List<Color>,
  shift: Point = vec3(0.0, 0.0, 0.0),
}

fn bare_cast(burrow: Burrow, pose: Pose, place: F64) -> Cast {
  colors = List.filled(burrow.rooms.size, bare_plaster)
  Cast { burrow, pose, place, reach: lone_reach(burrow), colors }
}

// This doesn't depend on the pose, so a cast keeps its size as it turns.
fn lone_reach(burrow: Burrow) -> F64 {
  radius_round(camera.centers(burrow.rooms, Quat.identity())) / lone_fill
}

// The smallest ball about the pivot that holds rooms with these centers.
fn radius_round(centers: [Point]) -> F64 {
  (centers.map(center => center.length()).max() else panic("a burrow has rooms"))
    + sight.room_radius
}

spec fn Cast.shows(self, clear: ClearView) -> Bool {
  @burrow == clear.burrow
    and identical(@pose, clear.pose)
    and identical(@shift, vec3(0.0, 0.0, 0.0))
    and every color in @colors { identical(color, bare_plaster) }
}

// The cast after the player has turned the whole scene by hand.
fn Cast.handled(self, turn: Pose) -> Cast {
  Cast { ..self, pose: turn.times(@pose), shift: turn.rotate(@shift) }
}

pub type Scene = empty | question(Pair) | settling(Pair) | showcase(Burrow)

// What hangs on the stage this many seconds into the scene, once the player has turned it by hand.
pub fn Scene.casts_at(self, seconds: F64, hand_turn: Pose = Quat.identity()) -> List<Cast> {
  // A question hangs just the two views that were found clear, with no color to give it away. It
  // can only be turned in the mind.
  claim if self is :question(pair) {
    result.size == 2 and result[0].shows(pair.left) and result[1].shows(pair.right)
  }

  match self {
    :empty => []
    :question(pair) => side_by_side(pair)
    :settling(pair) => settling(pair, seconds).map(cast => cast.handled(hand_turn))
    :showcase(home) => [showcase(home, seconds).handled(hand_turn)]
  }
}

// How many seconds go by before the scene is still.
pub fn Scene.length(self) -> F64 {
  match self {
    :empty | :question(_) => 0.0
    :settling(pair) => turn_seconds(pair) + slide_seconds + tint_seconds
    :showcase(_) => F64.infinity()
  }
}

fn side_by_side(pair: Pair) -> List<Cast> {
  [
    bare_cast(pair.left.burrow, pair.left.pose, 0.25),
    bare_cast(pair.right.burrow, pair.right.pose, 0.75),
  ]
}

const slide_seconds = 0.75
const tint_seconds = 0.25

fn turn_seconds(pair: Pair) -> F64 { 0.5 + F64(pair.degrees()) / 150.0 }

// The right cast turns, the two slide together, and then color shows which rooms have lined up.
fn settling(pair: Pair, seconds: F64) -> List<Cast> {
  turned = ease(seconds / turn_seconds(pair))
  slid = ease((seconds - turn_seconds(pair)) / slide_seconds)
  tinted = ease((seconds - turn_seconds(pair) - slide_seconds) / tint_seconds)
  lined_up = if pair.kind == :same { moss } else { bare_plaster }
  reach = (1.0 - slid) * lone_reach(pair.left.burrow) + slid * settled_reach(pair)
  left = Cast {
    burrow: pair.left.burrow,
    pose: pair.left.pose,
    place: 0.25 + 0.25 * slid,
    reach,
    colors: tints(pair.left_matches(), lined_up, slate, tinted),
    shift: half_gap(pair) * -slid,
  }

  right = Cast {
    burrow: pair.right.burrow,
    pose: pair.right.pose.slerp(pair.settled_pose(), turned),
    place: 0.75 - 0.25 * slid,
    reach,
    colors: tints(pair.right_matches(), lined_up, rust, tinted),
    shift: half_gap(pair) * slid,
  }

  [left, right]
}

// Mirror images share some rooms and not others, so their middles don't end up in the same place.
// The two hang from halfway between.
fn half_gap(pair: Pair) -> Point {
  landings = pair.right.burrow.rooms.map(room => pair.fit.apply(room))
  pair.left.pose.rotate(camera.middle(landings) - camera.middle(pair.left.burrow.rooms)) / 2.0
}

// A drag can bring any room of either cast to the edge, so the view backs off as far as that takes.
fn settled_reach(pair: Pair) -> F64 {
  gap = half_gap(pair)
  centers = camera.centers(pair.left.burrow.rooms, pair.left.pose).map(center => center - gap)
    + camera.centers(pair.right.burrow.rooms, pair.settled_pose()).map(center => center + gap)
  max(lone_reach(pair.left.burrow), camera.outline_radius(radius_round(centers)) / settled_fill)
}

fn tints(matches: [Bool], lined_up: Color, left_over: Color, amount: F64) -> List<Color> {
  matches.map(is_match => bare_plaster.mix(if is_match { lined_up } else { left_over }, amount))
}

// Goes smoothly from 0 to 1 as `progress` does, and holds still before and after.
fn ease(progress: F64) -> F64 {
  t = progress.clamp(0.0, 1.0)
  t * t * (3.0 - 2.0 * t)
}

// A home turns slowly on its twine, with its newest room picked out.
fn showcase(home: Burrow, seconds: F64) -> Cast {
  spin = camera.rotation(vec3(0.0, 1.0, 0.0), 35.0 + 25.0 * seconds)
  var cast = bare_cast(home, camera.rotation(vec3(1.0, 0.0, 0.0), 25.0).times(spin), 0.5)
  cast.colors[home.rooms.size - 1] = honey
  cast
}
