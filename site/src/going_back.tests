import json
import test_tabs { css, open_tab, wait }

import ./made_up {
  back_in, family_with, game_with, missing_mirrors, mixed_answers, round_a, round_a_without_kinds,
  round_b, six_times,
}
import ./playing { Player, question_heading }

with test_tabs

const closing = "The family has finished digging"

fn Player.offers(self) -> List<Text> { @tab.texts(css(".going-back button")) }

fn more_with(rooms: [Int]) -> List<Text> { rooms.map(count => "More with {count} rooms") }

fn Player.suggestion(self) -> List<Text> { @tab.texts(css(".suggestion :is(p, button)")) }

fn Player.strip(self) -> (Text, Int) {
  (@tab.texts(css(".progress p")).join(""), @tab.count(css(".progress :is(.right, .wrong)")))
}

test "a round back with 7 rooms counts for that home and for the whole game" {
  set_time_limit(120s)
  player = Player(answers: six_times(round_a()))
  tab = player.tab
  tab.click("More with 7 rooms")
  expect player.heading() == question_heading
    and player.strip() == ("Back with 7 rooms · round 2 of 4", 0)
  for count in 1..=8 {
    angle = player.angle_due()
    player.play(round_b().filter(it => it.degrees == angle))
    expect player.tab.has_text(css(".prompt p"), " 7 rooms line up.")
    expect player.strip() == ("Back with 7 rooms · round 2 of 4", count)
    expect player.offers().is_empty() and tab.count(css(".badger")) == 6
  }

  tab.click("Next")
  outcome = "56 of 56 right, turning burrows at 47 degrees a second."
  expect player.heading() == closing and tab.texts(css(".prompt p")) == [outcome]
  expect player.strip() == ("Generation 6 of 6 · 10 rooms", 8)
  expect player.speed() == "47°/s" and player.range() == "46 to 49°/s."
  expect player.rows() == List.filled_by(6, i => if i == 2 {
    "7 rooms 16 of 16 42°/s"
  } else {
    "{5 + i} rooms 8 of 8 Roughly 50°/s"
  })

  expect player.dots()[2] == "7 rooms: 42°/s, 39 to 47°/s" and not player.is_dashed(7)
  tab.click("Copy my result")
  expect tab.copied() == "Same Burrow or Mirror: {outcome}"

  // The time axis has grown to hold 5 s, and the whole game's line now reaches 160°.
  expect tab.count(css(".graph circle")) == 56 and tab.texts(css(".graph .time")).last() == "8 s"
  expect tab.attribute(css(".overall .trend"), "x2") == "308"
  tab.click("7 rooms")
  expect player.speed() == "42°/s" and player.range() == "39 to 47°/s."
  expect tab.count(css(".notebook li")) == 16 and tab.count(css(".graph circle")) == 16
}

test "a visit from a new room comes back to it, and leaves that generation all of its pairs" {
  set_time_limit(120s)
  player = Player(answers: round_a() + round_a())
  tab = player.tab
  expect player.heading() == "Generation 3 has dug a new room"
  expect player.offers() == more_with([5, 6]) and player.suggestion().is_empty()
  player.visit(5, round_b())
  expect player.heading() == "Generation 3 has dug a new room"
  expect tab.name_of(css("#casts")) == "A cast of a home with 7 rooms"
  expect player.speed() == "45°/s" and player.range() == "42 to 48°/s."
  expect player.reason().contains("You have 24 of 24 right.") and player.dots().size == 2

  tab.click("Carry on")
  expect player.call_pair().left.burrow.rooms.size == 7
  expect player.strip() == ("Generation 3 of 6 · 7 rooms", 0) and player.offers().is_empty()
  wait(1s)
  tab.press("s")
  player.call_pair()
  tab.press("escape")
  expect player.heading() == "Paused" and player.offers().is_empty() and not tab.is_visible("Leave")
  expect player.saved().first_round_answers.size == 17
}

test "a visit outlasts a reload, and one that's left is finished with the angles that it lacks" {
  set_time_limit(120s)

  // In this family, that round starts with the three smallest angles.
  player = Player(answers: six_times(round_a()), seed: 22)
  tab = player.tab
  tab.click("More with 7 rooms")
  player.play(round_b()[..3])
  expect not tab.is_visible("Leave")
  tab.reload()
  expect player.heading() == "Paused" and player.strip() == ("Back with 7 rooms · round 2 of 4", 3)
  expect player.offers().is_empty()
  tab.click("Leave")
  expect player.heading() == closing and player.rows()[2] == "7 rooms 11 of 11 Roughly 52°/s"
  expect player.dots()[2] == "7 rooms: Roughly 52°/s, 49 to 55°/s" and player.is_dashed(7)

  player.visit(7, round_b()[3..])
  expect player.heading() == closing and player.rows()[2] == "7 rooms 16 of 16 42°/s"
}

test "the closing screen suggests the home with the fewest matches, and the smallest on a tie" {
  set_time_limit(120s)
  player = Player(answers: game_with(8, mixed_answers([20, 140])))
  expect player.rows()[3] == "8 rooms 8 of 8 Too few matches" and player.dots().size == 5
  expect player.suggestion()
    == ["Try 8 rooms next. That home has 2 correct matching pairs to go by.", "More with 8 rooms"]
  expect player.offers() == more_with([8, 5, 6, 7, 9, 10])
  player.visit(8, round_b())
  expect player.rows()[3] == "8 rooms 16 of 16 Roughly 43°/s" and player.dots().size == 6
  expect player.suggestion()
    == ["Try 5 rooms next. That home has 4 correct matching pairs to go by.", "More with 5 rooms"]
  player.tab.click("8 rooms")
  expect player.speed() == "Roughly 43°/s" and player.range() == "39 to 48°/s."
}

test "a home with one matching pair, or none, is suggested, and the whole game keeps its speed" {
  (matching, has, going_by) = each<(List<Int>, Text, Int)>(
    ([60], "1 correct matching pair", 21),
    ([], "0 correct matching pairs", 20),
  )
  player = Player(answers: game_with(7, mixed_answers(matching)))
  expect player.suggestion()[0] == "Try 7 rooms next. That home has {has} to go by."
  expect player.speed() == "50°/s"
    and player.reason().contains("going by {going_by} matching pairs.")
}

test "a missed matching pair counts for nothing in the suggestion, and a full home is passed over" {
  var answers = mixed_answers([]) + six_times(round_a())[8..]
  answers[32].is_correct = false
  player = Player(answers: answers, later: back_in(1, six_times(mixed_answers([]))[..24]))
  expect player.offers() == more_with([9, 6, 7, 8, 10])
  expect player.suggestion()[0].ends_with("has 3 correct matching pairs to go by.")
}

test "a home that was near chance gets a speed with 12 of 16, and not with 11" {
  set_time_limit(120s)
  (misses, row) = each((2, "5 rooms 12 of 16 42°/s"), (3, "5 rooms 11 of 16 Near chance"))
  player = Player(answers: missing_mirrors(2, round_a()) + six_times(round_a())[8..])
  expect player.rows()[0] == "5 rooms 6 of 8 Near chance"
  player.visit(5, missing_mirrors(misses, round_b()))
  expect player.rows()[0] == row
  expect player.dots().any(dot => dot.starts_with("5 rooms")) == (misses == 2)
}

test "one miss on a visit can put the whole game near chance, and one hit can bring it back" {
  set_time_limit(120s)
  player =
    Player(answers: [0, 0, 3, 3, 4, 4].flat_map(misses => missing_mirrors(misses, round_a())))
  tab = player.tab
  expect player.speed() == "50°/s"
    and player.range() == "50 to 50°/s."
    and player.reason().contains("34 of 48")
  dots = player.dots()
  expect dots == ["5 rooms: Roughly 50°/s, 50 to 50°/s", "6 rooms: Roughly 50°/s, 50 to 50°/s"]
  tab.click("More with 5 rooms")
  player.answer(:same, is_correct: false)
  expect player.speed() == "Near chance"
    and player.range() is none
    and player.reason().contains("34 of 49")
  expect player.rows().all(row => row.ends_with("Near chance")) and player.dots().is_empty()
  expect not tab.has_text(css("main"), "°/s") and tab.count(css(".graph .trend")) == 0
  tab.click("6 rooms")
  expect player.reason().contains("With 34 of 49 right in the whole game")
  tab.click("6 rooms")

  tab.click("Next")
  player.answer(:mirror)
  expect player.speed() == "50°/s"
    and player.range() == "50 to 50°/s."
    and player.reason().contains("35 of 50")
  expect player.dots() == dots
}

test "a home is offered until it has 32 answers, and a game holds 192" {
  set_time_limit(120s)
  rounds = round_b() + round_a() + round_b()
  later = back_in(1, rounds) + back_in(2, rounds) + back_in(4, rounds) + back_in(5, rounds)
  player = Player(
    answers: six_times(round_a()),
    later: later + back_in(6, rounds) + back_in(3, rounds[..16]),
  )
  expect player.offers() == more_with([7])
  player.tab.click("More with 7 rooms")
  expect player.strip() == ("Back with 7 rooms · round 4 of 4", 0)
  player.play(round_b())
  expect player.strip() == ("Back with 7 rooms · round 4 of 4", 8)
  player.tab.click("Next")
  for _ in 0..2 {
    expect player.heading() == closing and player.tab.count(css(".going-back")) == 0
    expect player.speed() == "42°/s" and player.range() == "41 to 43°/s."
    expect player.tab.is_visible("192 of 192 right, turning burrows at 42 degrees a second.")
    player.tab.reload()
  }
}

test "a home in a game that was saved without kinds can be gone back to" {
  set_time_limit(120s)
  player = Player()
  player.tab.store(:local, "family", round_a_without_kinds)
  player.tab.reload()
  expect player.speed() == "Roughly 95°/s" and player.range() == "69 to 156°/s."
  player.visit(5, round_b())
  expect player.speed() == "64°/s" and player.range() == "51 to 84°/s."
}

test "another tab follows a visit, and answers from both at once count once, for that home" {
  set_time_limit(120s)
  player = Player(answers: round_a() + round_a())
  other = Player { tab: open_tab("/") }
  player.tab.click("More with 5 rooms")
  expect other.heading() == "Paused" and other.strip() == ("Back with 5 rooms · round 2 of 4", 0)
  wait(each(0ms, 200ms))
  other.tab.click("Carry on")
  wait(2s)
  player.tab.press("s")
  other.tab.press("s")
  expect player.saved().later.map(it => it.generation) == [1]
    and player.saved().first_round_answers.size == 16
  expect player.rows() == other.rows() and other.strip().1 == 1

  // The pair that's up in one tab is put away when the other leaves.
  player.call_pair()
  wait(1s)
  other.tab.click("Leave")
  player.tab.press("s")
  expect player.heading() == "Generation 3 has dug a new room"
  expect player.saved().all_answers().size == 17
}

test "an answer isn't kept if another tab has moved to a different home, unheard" {
  player = Player(answers: round_a() + round_a())
  player.tab.click("More with 5 rooms")
  wait(1500ms)
  var moved = player.saved()
  moved.leave()
  if each(true, false) { expect moved.go_back(2) }
  player.tab.store(:local, "family", json.encode(moved), is_heard: false)
  player.tab.press("s")
  expect player.saved() == moved and player.heading() != question_heading
}

test "an offer that another tab has overtaken starts no visit" {
  player = Player(answers: round_a())
  moved = family_with(round_a() + round_a()[..1])
  player.tab.store(:local, "family", json.encode(moved), is_heard: false)
  player.tab.click("More with 5 rooms")
  wait(1s)
  expect player.saved() == moved and player.heading() == "Paused"
}

test "starting over forgets the answers from going back, and the visit" {
  player = Player(answers: six_times(round_a()), later: back_in(2, round_b()))
  tab = player.tab
  if each(true, false) {
    tab.click("Play again")
  } else {
    tab.click("More with 6 rooms")
    tab.click("New family")
  }

  tab.click("Forget and start over")
  expect player.saved().all_answers().is_empty() and player.saved().visiting is none
  expect tab.is_visible("Start") and player.offers().is_empty()
}

test "the keyboard can start a visit and leave it, and a held key does no more than a tap" {
  set_time_limit(120s)
  key = each("space", "enter")
  player = Player(answers: round_a())
  tab = player.tab
  for (control, heading) in [
    ("More with 5 rooms", question_heading),
    ("Leave", "Generation 2 has dug a new room"),
  ] {
    tab.press("escape")
    tab.focus(control)
    tab.key_down(key)
    for _ in 0..3 {
      wait(500ms)
      tab.key_repeat(key)
    }

    tab.key_up(key)
    expect player.heading() == heading and player.saved().later.is_empty()
  }
}
