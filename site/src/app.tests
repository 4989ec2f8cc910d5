import test_tabs { BoundingBox, css, wait }

import ./playing { Player, steady_answers }

with test_tabs

test "the casts and both answers are in view together on a phone, a tablet and a laptop" {
  set_time_limit(120s)
  (width, height) = each((340, 640), (820, 1100), (1366, 650))
  player = Player(answers: steady_answers(41))
  player.tab.resize(width, height)
  player.call_pair()
  button = player.tab.bounding_box("Mirror")
  expect player.tab.bounding_box(css("#casts")).y >= 0.0 and button.y + button.height <= F64(height)
  expect not player.tab.overflows_horizontally(css("html"))
}

test "random clicks, keys and reloads don't break the page" {
  set_time_limit(120s)
  Player(answers: steady_answers(each(0, 7, 47))).tab.run_random_steps(40)
}

test "a phone on its side shows the whole of both casts, along with the answers" {
  player = Player(answers: steady_answers(41))
  player.tab.resize(844, 340)
  player.tab.click("Carry on")
  wait(1s)
  button = player.tab.bounding_box("Mirror")
  expect player.tab.bounding_box(css("#casts")).y >= 0.0 and button.y + button.height <= 340.0
}

fn is_in_window(box: BoundingBox, width: Int, height: Int) -> Bool {
  // Scrolling goes by whole pixels, and layout doesn't.
  box.x > -1.0
    and box.y > -1.0
    and box.x + box.width < F64(width + 1)
    and box.y + box.height < F64(height + 1)
}

test "in any window, however it was scrolled, a question shows the casts and both answers" {
  set_time_limit(120s)
  width = each(320, 390, 543, 568, 667, 844, 961, 1366)
  player = Player(answers: steady_answers(41))
  tab = player.tab
  for height in [256, 320, 390, 480, 560, 580, 650, 900] {
    tab.resize(width, height)
    for (start, distance) in [("h1", -2000.0), (".notebook h2", 2000.0)] {
      tab.scroll_by(css(start), 0.0, distance)
      tab.press("space")
      wait(600ms)
      expect player.heading() == "Same burrow, or mirror image?"
      for part in [css("#casts"), "Same", "Mirror"] {
        expect is_in_window(tab.bounding_box(part), width, height)
      }

      expect tab.bounding_box(css("#casts")).width >= 200.0
      tab.press("escape")
    }
  }
}
