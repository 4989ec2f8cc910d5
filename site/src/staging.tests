import random
import vectors { vec2 }

import ./burrow { Generation }
import ./framing { Frame }
import ./pair { Degrees, Kind }
import ./plaster

data Deal { seed: u32, generation: Generation, kind: Kind, degrees: Degrees }

fn Deal.pair(self) -> Pair {
  var rng = random.new(@seed)
  pair.deal(burrow.homes(@seed)[@generation - 1], @kind, @degrees, edit rng)
}

const wide = Frame { width: 850.0, height: 500.0 }
const narrow = Frame { width: 370.0, height: 300.0 }

test "settling starts from the question, and ends with just the matched rooms together" (
  deal: Deal,
) {
  dealt = deal.pair()
  scene = Scene.settling(dealt)
  asked = Scene.question(dealt).casts_at(0.0).flat_map(cast => wide.room_spots(cast))
  for i, spot in scene.casts_at(0.0).flat_map(cast => wide.room_spots(cast)) {
    expect (spot - asked[i]).length() < 0.001
  }

  [left, right] = scene.casts_at(scene.length()) else panic("a pair has two casts")
  landed = wide.room_spots(right).map(spot => {
    wide.room_spots(left).any(other => (other - spot).length() < 0.001)
  })

  expect landed == dealt.right_matches()
  expect right.colors.map(color => (color - rust).length() > 1.0) == landed

  covered = wide.room_spots(left).map(spot => {
    wide.room_spots(right).any(other => (other - spot).length() < 0.001)
  })

  expect left.colors.map(color => (color - slate).length() > 1.0) == covered
}

test "each cast of a question stays in its own half, so nothing else can hide a room" (deal: Deal) {
  set_time_limit(120s)
  for cast in Scene.question(deal.pair()).casts_at(0.0) {
    facets = plaster.mold(cast.burrow).filter_map(facet => facet.seen(cast.pose, cast.shift))
    for frame in [wide, narrow] {
      (origin, scale) = (frame.origin_of(cast), frame.scale_for(cast))
      spots = facets.map(facet => framing.pixel_of(facet.center, origin, scale))
      expect spots.all(spot => (spot.x - origin.x).abs() < frame.width / 4.0)
      expect spots.all(spot => frame.ground() < spot.y < frame.height)
    }
  }
}

test "the right cast turns by the shortest way, and before it slides" {
  dealt = Deal { seed: 3, generation: 6, kind: :same, degrees: 120 }.pair()
  halfway = settling(dealt, turn_seconds(dealt) / 2.0)[1]
  expect halfway.place == 0.75
  expect camera.degrees_between(dealt.right.pose, halfway.pose).is_near(60.0, 0.001)
  expect camera.degrees_between(halfway.pose, dealt.settled_pose()).is_near(60.0, 0.001)
}

test "up and right on a cast are up and right on the stage, so the picture isn't itself mirrored" {
  expect framing.pixel_of(vec3(1.0, 2.0, 0.0), vec2(100.0, 100.0), 10.0) == vec2(110.0, 80.0)
}
