import json
import test_tabs { TestColor, css, wait }

import ./made_up { steady_answers }
import ./pair { Kind, Pair }
import ./playing { Player }
import ./sight

with test_tabs

type Paint = nothing | plaster | green | blue | orange | gold

fn paint_of(color: TestColor) -> Paint {
  if color.a == 0 { return :nothing }
  if color.b > color.r { return :blue }
  if color.g > color.r { return :green }
  if 2 * color.b > color.r { return :plaster }
  if 5 * color.g > 3 * color.r { :gold } else { :orange }
}

// What the canvas shows where each room should be, this far into the scene.
fn paints(player: Player, scene: Scene, seconds: F64 = 0.0) -> List<Paint> {
  box = player.tab.bounding_box(css("#casts"))
  frame = Frame { width: box.width, height: box.height }
  spots = scene.casts_at(seconds).flat_map(cast => frame.room_spots(cast))
  spots.map(spot => paint_of(player.tab.color_at(css("#casts"), spot.x, spot.y)))
}

test "a question shows every room at any size of window, until it's paused" {
  player = Player(answers: steady_answers(41))
  question = Scene.question(player.call_pair())
  expect paints(player, question) == List.filled(20, Paint.plaster)
  player.tab.resize(390, 800, pixel_ratio: 3.0)
  wait(200ms)
  expect paints(player, question) == List.filled(20, Paint.plaster)
  player.tab.press("escape")
  expect paints(player, question) == List.filled(20, Paint.nothing)
}

// Says "Same" to a pair of this kind, and waits until the casts are still.
fn settle(player: Player, kind: Kind) -> Pair {
  dealt = player.answer(kind, is_correct: kind == :same)
  wait(3s)
  dealt
}

test "the same burrow ends as one green cast, even with reduced motion" {
  player = Player()
  player.tab.set_reduced_motion(each(false, true))
  dealt = settle(player, :same)
  expect paints(player, :settling(dealt), seconds: 3.0) == List.filled(10, Paint.green)
  expect player.tab.texts(css(".caption")) == ["Drag to look around."]
}

test "mirror images end with a blue room and an orange one left over" {
  player = Player()
  shown = paints(player, :settling(settle(player, :mirror)), seconds: 3.0)
  expect shown[..5].has(:blue) and shown[5..].has(:orange)
  expect not shown.has(:green) and not shown.has(:nothing)
  expect player.tab.is_visible("Blue and orange rooms have no match. Drag to look around.")
}

test "a new generation's room is golden, and its home holds still for those who ask" {
  (generation, rooms) = each((2, 6), (6, 10))
  player = Player(answers: steady_answers(8 * (generation - 1)))
  player.tab.set_reduced_motion(true)
  player.tab.reload()
  wait(3s)
  shown = paints(player, :showcase(player.saved().home(generation)))
  expect shown == List.filled(rooms - 1, Paint.plaster) + [:gold]
  expect player.tab.name_of(css("#casts")) == "A cast of a home with {rooms} rooms"
  expect player.tab.is_visible("It's the golden one, and it brings the home to {rooms} rooms.")
}

test "settled casts turn by hand, but a drag that runs on can't turn the next question" {
  player = Player()
  (tab, canvas) = (player.tab, css("#casts"))
  settled = Scene.settling(settle(player, :same))
  tab.point_at(canvas, 100.0, 200.0)
  tab.pointer_down()
  if each(true, false) {
    tab.point_at(canvas, 280.0, 200.0)
  } else {
    for _ in 0..3 { tab.press("right") }
  }

  expect paints(player, settled, seconds: 3.0).has(:nothing)
  question = Scene.question(player.call_pair())
  tab.point_at(canvas, 460.0, 300.0)
  tab.press("up")
  expect paints(player, question) == List.filled(10, Paint.plaster)
}

test "a mirror pair whose casts end far apart settles on the stage, and stays on it when dragged" {
  set_time_limit(120s)
  (width, height) = each((1280, 800), (390, 800), (667, 331))
  player = Player()
  (tab, canvas) = (player.tab, css("#casts"))
  tab.resize(width, height)
  answers = json.encode(steady_answers(42))
  tab.store(:local, "family", "\{\"seed\":896,\"answers\":{answers},\"pairs_dealt\":42}")
  settled = Scene.settling(player.call_pair())
  wait(1s)
  tab.press("m")
  wait(3s)
  expect tab.has_text(css(".prompt p"), "only 6 of the 10 rooms line up.")

  box = tab.bounding_box(canvas)
  frame = Frame { width: box.width, height: box.height }
  tab.point_at(canvas, 10.0, 10.0)
  tab.pointer_down()
  for dragged in [0.0, 60.0, 120.0, 180.0] {
    tab.point_at(canvas, 10.0, 10.0 + dragged)
    turn = camera.rotation(vec3(1.0, 0.0, 0.0), dragged * degrees_per_pixel)
    for cast in settled.casts_at(3.0, hand_turn: turn) {
      radius = sight.room_radius * frame.scale_for(cast)
      for spot in frame.room_spots(cast) {
        expect radius < spot.x < box.width - radius and radius < spot.y < box.height - radius
        expect tab.color_at(canvas, spot.x, spot.y).a == 255
      }
    }
  }
}
