import test_tabs { css, wait }

import ./made_up {
  back_in, flat, mixed_answers, retimed_matches, round_a, scattered_answers, six_times,
  steady_answers,
}
import ./playing { Player }

with test_tabs

test "a whole game at 100 degrees a second ends by saying so" {
  set_time_limit(120s)
  player = Player()
  tab = player.tab
  for number in 1..=48 {
    dealt = player.call_pair()
    wait(if dealt.kind == :same { 500ms + 10ms * dealt.degrees() } else { 1500ms })
    is_slip = number % 16 == 0
    tab.press(if (dealt.kind == :same) != is_slip { "s" } else { "m" })
    if number % 8 == 0 { tab.press("space") }
  }

  outcome = "45 of 48 right, turning burrows at 100 degrees a second."
  expect player.heading() == "The family has finished digging" and tab.is_visible(outcome)
  tab.press("space")
  wait(1s)
  tab.click("Copy my result")
  expect tab.copied() == "Same Burrow or Mirror: {outcome}"
}

test "a game at 50 degrees a second says so everywhere, however long its mirror pairs took" {
  player = Player(answers: six_times(round_a(each(3000, 9000))))
  tab = player.tab
  outcome = "48 of 48 right, turning burrows at 50 degrees a second."
  expect player.speed() == "50°/s" and tab.texts(css(".prompt p")) == [outcome]
  expect player.rows() == List.filled_by(6, i => "{5 + i} rooms 8 of 8 Roughly 50°/s")
  tab.click("Copy my result")
  expect tab.copied() == "Same Burrow or Mirror: {outcome}"
}

test "a speed in the thousands has its comma everywhere, and the button says that it has copied" {
  quick = retimed_matches(round_a(mirror_ms: 1000), degrees => 1000 + degrees / 2)
  player = Player(answers: six_times(quick))
  tab = player.tab
  expect player.speed() == "2,000°/s" and player.reason().starts_with("Each degree adds 0.5 ms,")
  expect player.rows() == List.filled_by(6, i => "{5 + i} rooms 8 of 8 Roughly 2,000°/s")
  expect tab.texts(css(".prompt p"))
    == ["48 of 48 right, turning burrows at 2,000 degrees a second."]
  tab.click("Copy my result")
  expect tab.texts(css(".prompt button")) == ["Copied", "Play again"]
}

test "a game that ends with too few matches says what a speed needs" {
  player = Player(answers: mixed_answers([20, 140]) + six_times(mixed_answers([]))[8..])
  tab = player.tab
  outcome = "48 of 48 right, but a speed needs three matching pairs answered correctly."
  expect player.speed() == "Too few matches"
  expect tab.texts(css(".prompt p")) == [outcome]
  tab.click("Copy my result")
  expect tab.copied() == "Same Burrow or Mirror: {outcome}"
}

test "a game of guesses ends with no speed" {
  guesses = steady_answers(48).map(it => Answer { ..it, is_correct: it.degrees > 80 })
  expect Player(answers: guesses).tab
    .is_visible("24 of 48 right, which is too near chance to give a speed.")
}

test "a full game is near chance with 134 right, and isn't with 135" {
  (right, outcome) = each(
    (134, "134 of 192 right, which is too near chance to give a speed."),
    (135, "135 of 192 right, turning burrows at 50 degrees a second."),
  )
  all = List.filled_by(192, i => Answer { ..round_a()[i % 8], is_correct: i < right })
  later = List.filled_by(6, i => back_in(i + 1, all[48 + 24 * i..72 + 24 * i])).flat_map(it => it)
  expect Player(answers: all[..48], later: later).tab.texts(css(".prompt p")) == [outcome]
}

test "a rough speed, or the lack of a slope, is told as such on the page and in the copy" {
  (answers, outcome) = each(
    (
      scattered_answers(48, 2500),
      "48 of 48 right, turning burrows at roughly 50 degrees a second.",
    ),
    (flat(steady_answers(48)), "48 of 48 right, but with no clear slope to give a speed."),
  )
  tab = Player(answers: answers).tab
  expect tab.texts(css(".prompt p")) == [outcome]
  tab.click("Copy my result")
  expect tab.copied() == "Same Burrow or Mirror: {outcome}"
}

test "40 right of 48 ends with a speed, which the eight slow misses don't move" {
  answers = steady_answers(40)
    + steady_answers(8).map(it => Answer { ..it, ms: 200 * it.degrees, is_correct: false })
  expect Player(answers: answers).tab.texts(css(".prompt p"))
    == ["40 of 48 right, turning burrows at 50 degrees a second."]
}

test "starting over stops the clock, and asks before it forgets anything" {
  player = Player(answers: steady_answers(9))
  tab = player.tab
  player.call_pair()
  tab.click("6 rooms")
  tab.click("New family")
  tab.click("Cancel")
  before = player.saved()
  expect player.heading() == "Paused" and before.first_round_answers.size == 9
  tab.click("New family")
  tab.click("Forget and start over")
  expect player.saved().first_round_answers.is_empty() and player.saved().seed != before.seed
  expect tab.is_visible("Start") and tab.count(css("[aria-pressed=true]")) == 0
}

test "a double click on an answer doesn't skip the settling" {
  player = Player()
  player.call_pair()
  wait(1s)
  player.tab.point_at("Mirror", 20.0, 20.0)
  player.tab.double_click("Mirror")
  expect player.tab.is_visible("Next") and player.saved().first_round_answers.size == 1
}
