import test_tabs { css, wait }

import ./answer { Answer }
import ./layout { expect_nothing_cut_off, is_in_window }
import ./made_up { back_in, mixed_answers, round_a, six_times, steady_answers }
import ./playing { Player, question_heading }

with test_tabs

test "the casts and both answers are in view together on a phone, a tablet and a laptop" {
  set_time_limit(120s)
  (width, height) = each((340, 640), (820, 1100), (1366, 650))
  player = Player(answers: steady_answers(41))
  player.tab.resize(width, height)
  player.call_pair()
  button = player.tab.bounding_box("Mirror")
  expect player.tab.bounding_box(css("#casts")).y >= 0.0 and button.y + button.height <= F64(height)
  expect not player.tab.overflows_horizontally(css("html"))
}

test "random clicks, keys and reloads don't break the page" {
  set_time_limit(120s)
  Player(answers: steady_answers(each(0, 7, 16, 47, 48))).tab.run_random_steps(40)
}

test "a phone on its side shows the whole of both casts, along with the answers" {
  player = Player(answers: steady_answers(41))
  player.tab.resize(844, 340)
  player.tab.click("Carry on")
  wait(1s)
  button = player.tab.bounding_box("Mirror")
  expect player.tab.bounding_box(css("#casts")).y >= 0.0 and button.y + button.height <= 340.0
}

test "in any window, however it was scrolled, a question shows the casts and both answers" {
  set_time_limit(120s)
  width = each(320, 390, 543, 568, 667, 844, 961, 1366)

  // A visit's strip is longer, so it may wrap where the stage is narrow.
  is_visit = if width is 320 | 390 | 568 { each(false, true) } else { false }
  player = Player(answers: steady_answers(if is_visit { 48 } else { 41 }))
  tab = player.tab
  if is_visit {
    tab.click("More with 10 rooms")
    tab.press("escape")
  }

  for height in [256, 320, 390, 480, 560, 580, 650, 900] {
    tab.resize(width, height)
    for (start, distance) in [("h1", -2000.0), (".notebook h2", 2000.0)] {
      tab.scroll_by(css(start), 0.0, distance)
      tab.press("space")
      wait(600ms)
      expect player.heading() == question_heading
      for part in [css("#casts"), "Same", "Mirror"] {
        expect is_in_window(tab.bounding_box(part), width, height)
      }

      expect tab.bounding_box(css("#casts")).width >= 200.0
      tab.press("escape")
    }
  }
}

test "no heading or button is cut off at the end, at a new room or in a paused visit" {
  set_time_limit(120s)
  (width, height) = each((320, 256), (320, 640), (390, 800), (568, 320), (961, 650))
  tab = Player(answers: steady_answers(each(40, 48))).tab
  tab.resize(width, height)
  expect_nothing_cut_off(tab)
  tab.click("More with 9 rooms")
  wait(600ms)
  for part in [css("#casts"), "Same", "Mirror"] {
    expect is_in_window(tab.bounding_box(part), width, height)
  }

  tab.press("escape")
  expect tab.is_visible("Leave")
  expect_nothing_cut_off(tab)
}

test "the suggested home shows on a laptop without scrolling" {
  tab = Player(answers: steady_answers(48)).tab
  tab.resize(1366, 768)
  expect is_in_window(tab.bounding_box(css(".suggestion")), 1366, 768)
}

test "both charts' labels are legible and whole at any width, and so is a full home's row" {
  fast = steady_answers(8).map(it => Answer { ..it, ms: 1000 + it.degrees / 10 })
  slow = Answer { kind: :mirror, degrees: 180, ms: 45_000, is_correct: true }

  // That one is a lapse. This is alone in its home and isn't, so the time axis reaches 48 s.
  lone = Answer { ..slow, kind: :same }
  tab = Player(
    answers: fast + round_a() + [lone],
    later: back_in(2, six_times(mixed_answers([]))[..23] + [slow]),
  ).tab
  expect tab.texts(css(".graph .time")).last() == "48 s"
  for width in [320, 360, 390, 400, 961, 1366] {
    tab.resize(width, 800)
    card = tab.bounding_box(css(".notebook"))
    for box in tab.bounding_boxes(css(".notebook svg text")) {
      // That's the height of a line of 11 px text.
      expect box.height.round() >= 12.0
      expect card.x < box.x and box.x + box.width < card.x + card.width
    }

    inside = tab.bounding_box(css(".speed-chart"))
    for cell in tab.bounding_boxes(css("tbody td")) {
      expect cell.x + cell.width < inside.x + inside.width + 1.0
    }
  }
}
