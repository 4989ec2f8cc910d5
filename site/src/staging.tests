import random
import vectors { vec2 }

import ./burrow { Generation }
import ./framing { Frame }
import ./pair { Degrees, Kind }
import ./plaster
import ./sight

data Deal { seed: u32, generation: Generation, kind: Kind, degrees: Degrees }

fn Deal.pair(self) -> Pair {
  var rng = random.new(@seed)
  pair.deal(burrow.homes(@seed)[@generation - 1], @kind, @degrees, edit rng)
}

const wide = Frame { width: 850.0, height: 500.0 }
const narrow = Frame { width: 370.0, height: 300.0 }
const smallest = Frame { width: 250.0, height: 147.0 }

test "settling starts from the question, and ends with just the matched rooms together" (
  deal: Deal,
) {
  dealt = deal.pair()
  scene = Scene.settling(dealt)
  asked = Scene.question(dealt).casts_at(0.0).flat_map(cast => wide.room_spots(cast))
  for i, spot in scene.casts_at(0.0).flat_map(cast => wide.room_spots(cast)) {
    expect (spot - asked[i]).length() < 0.001
  }

  [left, right] = scene.casts_at(scene.length()) else panic("a pair has two casts")
  landed = wide.room_spots(right).map(spot => {
    wide.room_spots(left).any(other => (other - spot).length() < 0.001)
  })

  expect landed == dealt.right_matches()
  expect right.colors.map(color => (color - rust).length() > 1.0) == landed

  covered = wide.room_spots(left).map(spot => {
    wide.room_spots(right).any(other => (other - spot).length() < 0.001)
  })

  expect left.colors.map(color => (color - slate).length() > 1.0) == covered
}

test "each cast of a question stays in its own half, so nothing else can hide a room" (deal: Deal) {
  set_time_limit(120s)
  for cast in Scene.question(deal.pair()).casts_at(0.0) {
    facets = plaster.mold(cast.burrow).filter_map(facet => facet.seen(cast.pose, cast.shift))
    for frame in [wide, narrow] {
      (origin, scale) = (frame.origin_of(cast), frame.scale_for(cast))
      spots = facets.map(facet => framing.pixel_of(facet.center, origin, scale))
      expect spots.all(spot => (spot.x - origin.x).abs() < frame.width / 4.0)
      expect spots.all(spot => frame.ground() < spot.y < frame.height)
    }
  }
}

// The drags that take the furthest room as near to the top and the bottom of the stage as any drag
// can.
fn worst_drags(casts: [Cast]) -> List<Pose> {
  centers =
    casts.flat_map(cast => camera.centers(cast.burrow.rooms, cast.pose).map(it => it + cast.shift))
  far = centers.max_by(center => center.length()) else panic("a burrow has rooms")

  // Perspective puts a room furthest out when it's a little nearer than the pivot.
  nearness = far.length() / camera.eye_distance
  [1.0, -1.0].map(way => {
    goal = vec3(0.0, way * (1.0 - nearness * nearness).sqrt(), nearness)
    camera.rotation(far.cross(goal), (far.dot(goal) / far.length()).acos().to_degrees())
  })
}

test "a settled pair is wholly on the stage, however it's dragged" (deal: Deal, drag_seed: u32) {
  set_time_limit(120s)
  scene = Scene.settling(deal.pair())
  still = scene.casts_at(scene.length())
  meshes = still.map(cast => plaster.mold(cast.burrow))
  var rng = random.new(drag_seed)
  for drag in worst_drags(still) + [Quat.identity(), camera.random_pose(edit rng)] {
    for i, cast in scene.casts_at(scene.length(), hand_turn: drag) {
      facets = meshes[i].filter_map(facet => facet.seen(cast.pose, cast.shift))
      for frame in [wide, narrow, smallest] {
        (origin, scale) = (frame.origin_of(cast), frame.scale_for(cast))
        spots = facets.map(facet => framing.pixel_of(facet.corners[0], origin, scale))

        // A facet is painted nearly a pixel too large.
        expect spots.all(spot => 1.0 < spot.x < frame.width - 1.0)
        expect spots.all(spot => 1.0 < spot.y < frame.height - 1.0)
      }
    }
  }
}

test "no room jumps or suddenly changes size while a pair settles" (deal: Deal) {
  set_time_limit(120s)
  scene = Scene.settling(deal.pair())
  var before = Scene.question(deal.pair()).casts_at(0.0)
  for frame in 0..=180 {
    casts = scene.casts_at(F64(frame) / 60.0)
    for i, cast in casts {
      expect (wide.scale_for(cast) / wide.scale_for(before[i])).is_near(1.0, 0.02)
      earlier = wide.room_spots(before[i])
      for room, spot in wide.room_spots(cast) { expect (spot - earlier[room]).length() < 15.0 }
    }

    before = casts
  }
}

test "a question's casts are as large as fits their halves of the stage, with a margin of 6%" (
  deal: Deal,
) {
  for i, cast in Scene.question(deal.pair()).casts_at(0.0) {
    far = camera.centers(cast.burrow.rooms, cast.pose).map(center => center.length()).max()
      else panic("a burrow has rooms")
    expect (wide.scale_for(cast) * (far + sight.room_radius)).is_near(0.94 * 207.5, 1e-6)
    expect (wide.origin_of(cast) - vec2(212.5 + 425.0 * F64(i), 292.5)).length() < 1e-6
  }
}

test "the right cast turns by the shortest way, and before it slides" {
  dealt = Deal { seed: 3, generation: 6, kind: :same, degrees: 120 }.pair()
  halfway = settling(dealt, turn_seconds(dealt) / 2.0)[1]
  expect halfway.place == 0.75
  expect camera.degrees_between(dealt.right.pose, halfway.pose).is_near(60.0, 0.001)
  expect camera.degrees_between(halfway.pose, dealt.settled_pose()).is_near(60.0, 0.001)
}

test "up and right on a cast are up and right on the stage, so the picture isn't itself mirrored" {
  expect framing.pixel_of(vec3(1.0, 2.0, 0.0), vec2(100.0, 100.0), 10.0) == vec2(110.0, 80.0)
}
