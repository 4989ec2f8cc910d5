import test_tabs { css, wait }

import ./playing { Player, steady_answers }

with test_tabs

test "the casts and both answers are in view together on a phone, a tablet and a laptop" {
  set_time_limit(120s)
  (width, height) = each((340, 640), (820, 1100), (1366, 650))
  player = Player(answers: steady_answers(41))
  player.tab.resize(width, height)
  player.call_pair()
  button = player.tab.bounding_box("Mirror")
  expect player.tab.bounding_box(css("#casts")).y >= 0.0 and button.y + button.height <= F64(height)
  expect not player.tab.overflows_horizontally(css("html"))
}

test "random clicks, keys and reloads don't break the page" {
  set_time_limit(120s)
  Player(answers: steady_answers(each(0, 7, 47))).tab.run_random_steps(40)
}

test "a phone on its side shows the whole of both casts, along with the answers" {
  player = Player(answers: steady_answers(41))
  player.tab.resize(844, 340)
  player.tab.click("Carry on")
  wait(1s)
  button = player.tab.bounding_box("Mirror")
  expect player.tab.bounding_box(css("#casts")).y >= 0.0 and button.y + button.height <= 340.0
}
