import json
import test_tabs { css, open_tab, wait }

import ./made_up { family_with, round_a, steady_answers }
import ./playing { Player, question_heading }

with test_tabs

test "each button and key is judged against the pair, and timed from when it appeared" {
  set_time_limit(120s)
  player = Player()
  var verdicts = Set<Text>(), kinds = List<Kind>()
  for round in 0..8 {
    dealt = player.call_pair()
    wait(1s + 300ms * round)

    // Each kind of pair gets each answer in turn.
    kinds.push(dealt.kind)
    said = if kinds.count(it => it == dealt.kind) % 2 == 0 { Kind.same } else { Kind.mirror }
    if round < 4 {
      player.tab.click(if said == :same { "Same" } else { "Mirror" })
    } else {
      player.tab.press(if said == :same { "s" } else { "m" })
    }

    given = player.saved().first_round_answers[round]
    expect given.is_correct == (said == dealt.kind) and given.degrees == dealt.degrees()
    expect player.saved().first_round_answers.map(answer => answer.kind)
      == kinds.map(kind => some(kind))

    // The clock starts at the next frame, and these tests have one every 100 ms.
    expect 0 <= 1000 + 300 * round - given.ms <= 100
    expect player.heading() == verdict(said, dealt.kind)
    lined_up = if dealt.kind == :same { "all 5" } else { "only 4 of the 5" }
    took = (F64(given.ms) / 1000.0).to_fixed(1)
    expect player.tab.texts(css(".prompt p"))
      == ["You took {took} s. After a turn of {given.degrees}°, {lined_up} rooms line up."]
    verdicts.add(player.heading())
  }

  expect verdicts.size == 4
  player.tab.click("Next")
  expect player.heading() == "Generation 2 has dug a new room"
}

table verdict(said: Kind, truth: Kind) -> Str {
  :same   | :same   => "Yes, it's the same burrow"
  :mirror | :same   => "No, it's the same burrow"
  :mirror | :mirror => "Yes, they're mirror images"
  :same   | :mirror => "No, they're mirror images"
}

test "a seed deals the same first round every time, which plays as README.md's example says" {
  set_time_limit(120s)
  player = Player(seed: 12)
  for key in ["s", "s", "m", "s", "s", "m", "s", "s"] {
    wait(1s + 20ms * player.call_pair().degrees())
    player.tab.press(key)
  }

  expect player.saved().all_answers().map(it => "{it.kind?.name else "none"} at {it.degrees}°") == [
    "same at 40°", "same at 100°", "mirror at 120°", "same at 20°", "same at 60°", "mirror at 120°",
    "same at 80°", "same at 160°",
  ]
  expect player.rows()[0] == "5 rooms 8 of 8 Roughly 50°/s" and player.speed() == "Roughly 50°/s"
  player.tab.click("Next")
  expect player.heading() == "Generation 2 has dug a new room"
}

test "presses that are early, held down or repeated don't count" {
  player = Player()
  player.tab.key_down("s")
  player.tab.click("Start")
  player.tab.press("m")
  wait(650ms)
  player.tab.press("m")
  wait(1s)
  player.tab.key_repeat("s")
  player.tab.key_up("s")
  player.tab.press("space")
  expect player.heading() == question_heading and player.saved().first_round_answers.is_empty()
  player.tab.press("m")
  player.tab.press("s")
  expect player.saved().first_round_answers.size == 1
}

test "an answer counts from a fifth of a second up to 45 seconds" {
  set_time_limit(120s)
  (ms, counts) = each((190, false), (215, true), (44_900, true), (45_100, false))
  player = Player(answers: steady_answers(1))
  player.tab.set_frame_rate(100)
  player.call_pair()
  wait(1ms * ms)
  player.tab.press("s")
  times = player.saved().first_round_answers[1..].map(answer => answer.ms)
  if counts { expect times is [time] and 0 <= ms - time <= 10 } else { expect times.is_empty() }
  expect (player.words() == time_ran_out) == (ms > 45_000)
}

test "a slow answer gets its usual verdict, is saved, and fills its place in its round" {
  set_time_limit(120s)
  player = Player(answers: round_a()[..7])
  player.answer(:same, ms: 30_000)
  expect player.heading() == "Yes, it's the same burrow"
  expect player.tab.has_text(css(".prompt p"), "You took 30.0 s.")
  expect player.tab.count(css(".progress .right")) == 8
  expect player.rows()[0] == "5 rooms 8 of 8 Roughly 50°/s"
  player.tab.click("Next")
  expect player.heading() == "Generation 2 has dug a new room"
  expect player.saved().first_round_answers[7].ms == 30_000
}

test "a press just as a later pair appears is ignored too" {
  player = Player()
  player.call_pair()
  wait(1s)
  player.tab.press("s")
  player.call_pair()
  expect player.heading() == question_heading and not player.tab.is_disabled("Same")
  player.tab.press("s")
  expect player.saved().first_round_answers.size == 1
}

test "where a shortcut changes a pair's angle, the true one is what's recorded" {
  set_time_limit(120s)

  // The pair that's due here aims at 160°, which few mirror pairs can reach.
  player = Player(answers: steady_answers(7))
  var dealt = player.call_pair()
  for _ in 0..10 {
    if dealt.degrees() % 20 != 0 { break }
    player.tab.press("escape")
    dealt = player.call_pair()
  }

  wait(1s)
  player.tab.press("s")
  expect dealt.degrees() % 20 != 0
    and player.saved().first_round_answers[7].degrees == dealt.degrees()
}

test "two tabs that play at once take turns, and no answer is lost or counted twice" {
  player = Player(answers: steady_answers(1))
  other = Player { tab: open_tab("/") }
  player.tab.press("space")
  wait(each(0ms, 200ms))
  other.tab.press("space")
  wait(2s)
  player.tab.press("s")
  other.tab.press("s")
  expect player.saved().first_round_answers.size == 2 and other.heading() == "Paused"

  other.call_pair()
  wait(1s)
  player.tab.press("s")
  other.tab.press("s")
  expect player.saved().first_round_answers.size == 3 and player.heading() == "Paused"
  expect player.rows() == other.rows()
}

test "each pair's kind outlasts reloads and another tab's saves, and an old answer gains none" {
  set_time_limit(120s)
  first = Player()
  first.tab.store(
    :local,
    "family",
    `{"seed":12,"answers":[{"degrees":20,"ms":1400,"is_correct":true}],"pairs_dealt":1}`,
  )
  players = [first, Player { tab: open_tab("/") }]
  said = each("s", "m")
  var kinds: List<Kind?> = [none]
  for turn in 0..6 {
    player = players[turn % 2]
    kinds.push(player.call_pair().kind)
    wait(1s)
    player.tab.press(said)
    player.tab.reload()
  }

  expect kinds.has(some(:same)) and kinds.has(some(:mirror))
  expect players[0].saved().first_round_answers.map(answer => answer.kind) == kinds
}

test "an answer doesn't go into a family that another tab has just started" {
  player = Player(answers: steady_answers(41))
  player.call_pair()
  wait(1s)
  player.tab.store(:local, "family", json.encode(Family(7)), is_heard: false)
  player.tab.press("s")
  expect player.saved() == Family(7) and player.tab.is_visible("Start")
}

test "no pair is asked in a game that another tab has just finished" {
  player = Player(answers: steady_answers(47))
  finished = json.encode(family_with(steady_answers(48)))
  player.tab.store(:local, "family", finished, is_heard: false)
  player.tab.click("Carry on")
  wait(1s)
  expect player.heading() == "The family has finished digging"
}

type Interruption = button | escape | hidden | walked_away | reload | other_tab

test "an interrupted pair is put away, and the next is timed afresh" {
  set_time_limit(120s)
  player = Player(answers: steady_answers(1))
  player.call_pair()
  wait(1s)
  interruption = each(Interruption.all)
  match interruption {
    :button => player.tab.click("Pause")
    :escape => player.tab.press("escape")
    :hidden => {
      player.tab.hide()
      player.tab.show()
    }
    :walked_away => wait(45s)
    :reload => player.tab.reload()
    :other_tab => {
      other = open_tab("/")
      other.click("Carry on")
      wait(600ms)
      other.close()
    }
  }

  player.tab.press("s")
  expect player.heading() == if interruption == :walked_away { "Time ran out" } else { "Paused" }
  expect player.saved().first_round_answers.size == 1
  player.call_pair()
  wait(2s)
  player.tab.press("s")
  expect 1900 <= player.saved().first_round_answers[1].ms <= 2000
}

const time_ran_out: List<Text> = [
  "Time ran out",
  "That pair was put away after 45 seconds, and doesn't count. You'll get a fresh one when you carry on.",
]

fn Player.words(self) -> List<Text> { @tab.texts(css(".words :is(h2, p)")) }

test "a pair that runs out of time says so, and a pause after it doesn't" {
  set_time_limit(120s)
  (count, start, buttons, paused) = each<(Int, Text, List<Text>, Text)>(
    (0, "Start", ["Start Space"], "How fast can your mind turn a burrow?"),
    (8, "Carry on", ["Carry on Space"], "Generation 2 has dug a new room"),
    (10, "Carry on", ["Carry on Space"], "Paused"),
    (8, "More with 5 rooms", ["Carry on Space", "Leave"], "Paused"),
  )
  player = Player(answers: steady_answers(count))
  player.tab.click(start)
  wait(46s)
  expect player.words() == time_ran_out and player.saved().all_answers().size == count
  expect player.tab.texts(css(".prompt button")) == buttons
  player.call_pair()
  expect player.heading() == question_heading and not player.tab.is_disabled("Same")
  player.tab.press("escape")
  expect player.heading() == paused
}

type Sequel = reload | leave | play_in_another_tab | start_over

// A fresh page knows nothing but the save, so it's the model for all but the words of a time-out.
test "wherever time runs out, only the words differ from a fresh page's, until the game moves on" {
  set_time_limit(120s)
  (count, is_visit, sequel) = each<(Int, Bool, Sequel)>(
    (0, false, :play_in_another_tab),
    (7, false, :start_over),
    (40, false, :reload),
    (47, false, :play_in_another_tab),
    (16, true, :leave),
    (48, true, :leave),
  )
  player = Player(answers: steady_answers(count))
  tab = player.tab
  if is_visit { tab.click("More with 6 rooms") } else { tab.press("space") }
  wait(46s)
  fresh = Player { tab: open_tab("/") }
  expect player.words() == time_ran_out and fresh.words() != time_ran_out
  expect tab.texts(css("button")) == fresh.tab.texts(css("button"))

  match sequel {
    :reload => tab.reload()
    :leave => tab.click("Leave")
    :play_in_another_tab => {
      fresh.call_pair()
      fresh.tab.press("escape")
    }
    :start_over => {
      tab.click("New family")
      tab.click("Forget and start over")
    }
  }

  expect player.words() == fresh.words()
}

test "a pause before the casts appear keeps them away" {
  player = Player(answers: steady_answers(1))
  player.tab.click("Carry on")
  player.tab.press("escape")
  wait(1s)
  expect player.heading() == "Paused"
}

test "a verdict stays up for as long as the player likes" {
  player = Player()
  dealt = player.call_pair()
  wait(1s)
  player.tab.press("s")
  wait(2m)
  expect player.heading() == verdict(:same, dealt.kind)
}

test "Space that's held after looking around doesn't skip a new home and start the clock" {
  player = Player(answers: steady_answers(7))
  tab = player.tab
  player.call_pair()
  wait(1s)
  tab.press("s")
  tab.focus(css("#casts"))
  tab.key_down("space")
  wait(500ms)
  tab.key_repeat("space")
  tab.key_up("space")
  expect player.heading() == "Generation 2 has dug a new room"
}

test "a key that's held does no more than a tap, whichever control has the focus" {
  set_time_limit(120s)
  is_settled = each(false, true)
  control = if is_settled { each("Next", css("#casts")) } else { each("Same", "Pause") }
  key = each("space", "enter")
  player = Player(answers: steady_answers(7))
  tab = player.tab
  var outcomes = List<Text>()
  for repeats in [0, 3] {
    tab.store(:local, "family", json.encode(family_with(steady_answers(7))))
    player.call_pair()
    wait(1s)
    if is_settled { tab.press("s") }
    tab.focus(control)
    tab.key_down(key)
    for _ in 0..repeats {
      wait(500ms)
      tab.key_repeat(key)
    }

    tab.key_up(key)
    outcomes.push(player.heading())
    tab.reload()
  }

  expect outcomes[0] == outcomes[1]
}
