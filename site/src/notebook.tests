import test_tabs { BrowserTab, css }

import ./answer { Answer }
import ./made_up {
  back_in, flat, game_with, missing_mirrors, mixed_answers, retimed, retimed_matches, round_a,
  round_a_without_kinds, scattered_answers, six_times, steady_answers,
}
import ./playing { Player }

with test_tabs

test "before any answers, there's no speed and nothing is plotted" {
  player = Player()
  tab = player.tab
  expect player.speed() == "Not yet" and player.reason().ends_with("needs 8 more answers.")
  expect tab.count(css(".graph circle, .graph .trend")) == 0
  expect tab.is_disabled("5 rooms")
}

test "the speed, the graph and the table agree with sums done by hand" {
  // The second generation takes 40 ms a degree, so the two together take 30.
  slower = retimed_matches(steady_answers(8), degrees => 1000 + 40 * degrees)
  miss = Answer { kind: :same, degrees: 100, ms: 800, is_correct: false }
  player = Player(answers: steady_answers(8) + slower + [miss])
  tab = player.tab
  expect player.speed() == "33°/s"
  expect player.reason()
    == "Each degree adds 30.0 ms, going by 16 matching pairs. You have 16 of 17 right. One standard error either way gives 31 to 37°/s."
  expect player.rows() == [
    "5 rooms 8 of 8 50°/s",
    "6 rooms 8 of 8 25°/s",
    "7 rooms 0 of 1 Not yet",
    "8 rooms – –",
    "9 rooms – –",
    "10 rooms – –",
  ]
  expect tab.texts(css(".graph .time")) == ["0 s", "2 s", "4 s", "6 s", "8 s"]
  expect tab.count(css(".graph circle")) == 16
  expect player.coordinates(".graph .generation-2 circle:last-of-type", "cx cy") == [308, 25]
  expect tab.attribute(css(".generation-3 .miss"), "transform") == "translate(206 190)"
  expect player.coordinates(".overall .trend", "x1 y1 x2 y2") == [70, 170, 308, 65]
  expect player.coordinates(".generation-1 .trend", "x1 y1 x2 y2") == [70, 175, 308, 105]

  tab.click("6 rooms")
  expect player.speed() == "25°/s" and tab.count(css(".graph circle")) == 8
  expect player.coordinates(".trend", "x1 y1 x2 y2") == [70, 165, 308, 25]

  // Space works the button that has the focus, and doesn't start the clock.
  tab.press("space")
  expect player.speed() == "33°/s" and tab.is_visible("Carry on")
}

test "the whole game has its homes' speed, though the larger homes take longer" {
  answers = [5, 6, 7, 8, 9, 10].flat_map(rooms => {
    round = mixed_answers(if rooms <= 7 { [80, 100, 140, 160] } else { [20, 40, 80, 100] })
    retimed_matches(round, degrees => 1000 + 20 * degrees + 500 * (rooms - 5))
  })

  player = Player(answers: answers)
  tab = player.tab
  expect player.rows() == List.filled_by(6, i => "{5 + i} rooms 8 of 8 Roughly 50°/s")
  expect player.speed() == "50°/s"
  expect player.reason()
    == "Each degree adds 20.0 ms, going by 24 matching pairs. You have 48 of 48 right. One standard error either way gives 50 to 50°/s."
  outcome = "48 of 48 right, turning burrows at 50 degrees a second."
  expect tab.texts(css(".prompt p")) == [outcome]
  tab.click("Copy my result")
  expect tab.copied() == "Same Burrow or Mirror: {outcome}"

  // The white line goes from 2.65 s at 20° to 5.45 s at 160°, on an axis of 8 s.
  expect player.coordinates(".overall .trend", "x1 y1 x2 y2") == [70, 144, 308, 74]
}

test "two homes with different speeds share a slope, which leans to the wider spread of angles" {
  slower = retimed_matches(mixed_answers([20, 40, 60]), degrees => 3000 + 30 * degrees)
  player = Player(answers: round_a() + slower)
  expect player.rows()[..2] == ["5 rooms 8 of 8 Roughly 50°/s", "6 rooms 8 of 8 Roughly 33°/s"]
  expect player.speed() == "48°/s"
  expect player.reason()
    == "Each degree adds 20.9 ms, going by 7 matching pairs. You have 16 of 16 right. One standard error either way gives 45 to 51°/s."
}

test "a home's only matching pair is counted, and doesn't tilt the whole game's line" {
  player = Player(answers: round_a() + retimed(mixed_answers([160]), 160, 9000))
  tab = player.tab
  expect player.speed() == "Roughly 50°/s"
  expect player.reason()
    == "Each degree adds 20.0 ms, going by 5 matching pairs. You have 16 of 16 right. One standard error either way gives 50 to 50°/s."

  // The line passes through 3.88 s at 96°, on an axis of 12 s.
  expect player.coordinates(".overall .trend", "x1 y1 x2 y2") == [70, 171, 308, 124]
}

test "the whole game has no clear slope until it has a degree of freedom" {
  var player = Player(answers: mixed_answers([20, 60]) + mixed_answers([140]))
  expect player.speed() == "No clear slope" and player.tab.count(css(".graph .trend")) == 0
  player = Player(answers: mixed_answers([20, 60]) + mixed_answers([100, 140]))
  expect player.speed() == "Roughly 50°/s" and player.tab.count(css(".overall .trend")) == 1
  expect player.reason().contains("going by 4 matching pairs.")
}

test "the whole game has no clear slope while no home has two different angles" {
  at_one_angle = [0, 7].flat_map(i => List.filled(8, steady_answers(8)[i]))
  expect Player(answers: at_one_angle).speed() == "No clear slope"
}

test "the speed and the lines come from the matching pairs, and the score from all of them" {
  player = Player(answers: round_a())
  tab = player.tab
  reason = "Each degree adds 20.0 ms, going by 4 matching pairs. You have 8 of 8 right. One standard error either way gives 50 to 50°/s."
  expect player.speed() == "Roughly 50°/s" and player.reason() == reason
  expect player.rows()[0] == "5 rooms 8 of 8 Roughly 50°/s"

  // Both lines go from 1.4 s at 20° to 3.8 s at 140°.
  expect player.coordinates(".overall .trend", "x1 y1 x2 y2") == [70, 140, 274, 20]
  expect player.coordinates(".generation-1 .trend", "x1 y1 x2 y2") == [70, 140, 274, 20]
  tab.click("5 rooms")
  expect player.speed() == "Roughly 50°/s" and player.reason() == reason
}

test "missed mirror pairs count toward chance, though every matching pair was right" {
  var answers = round_a()
  answers[1].is_correct = false
  var player = Player(answers: answers)
  expect player.speed() == "Roughly 50°/s"
  expect player.reason()
    == "Each degree adds 20.0 ms, going by 4 matching pairs. You have 7 of 8 right. One standard error either way gives 50 to 50°/s."
  answers[3].is_correct = false
  player = Player(answers: answers)
  expect player.speed() == "Near chance" and player.tab.count(css(".graph .trend")) == 0
}

test "two matching pairs are too few for a speed or a line, and three are enough" {
  player = Player(answers: mixed_answers([20, 140]))
  tab = player.tab
  expect player.speed() == "Too few matches"
  expect player.reason()
    == "You have 8 of 8 right, but a speed needs three matching pairs answered correctly."
  expect player.rows()[0] == "5 rooms 8 of 8 Too few matches"
  expect tab.count(css(".graph .trend")) == 0
  expect Player(answers: mixed_answers([20, 60, 140])).speed() == "Roughly 50°/s"
}

test "a generation with too few matches lends them to the whole game, and chance comes first" {
  sparse = mixed_answers([20, 140])
  player = Player(answers: sparse + sparse)
  tab = player.tab
  expect player.speed() == "Roughly 50°/s" and tab.count(css(".graph .trend")) == 1
  tab.click("6 rooms")
  expect player.speed() == "Too few matches" and tab.count(css(".graph .trend")) == 0

  misses = sparse.map(it => Answer { ..it, is_correct: false })
  expect Player(answers: sparse + misses).rows()[0] == "5 rooms 8 of 8 Near chance"
}

test "a speed from six matching pairs is rough however neat they are, and one from seven isn't" {
  (last_match, expected) = each((120, "Roughly 50°/s"), (140, "50°/s"))
  answers = steady_answers(8)
    .map(it => Answer { ..it, kind: if it.degrees > last_match { :mirror } else { :same } })
  expect Player(answers: answers).speed() == expected
}

test "a game that was saved without kinds keeps its speed, and can be played on" {
  set_time_limit(120s)
  player = Player()
  tab = player.tab
  tab.store(:local, "family", round_a_without_kinds)
  tab.reload()
  expect player.speed() == "Roughly 95°/s" and tab.count(css(".graph circle:not(.ring)")) == 8

  player.play(round_a())
  expect player.rows()[..2] == ["5 rooms 8 of 8 Roughly 95°/s", "6 rooms 8 of 8 Roughly 50°/s"]
  expect player.speed() == "74°/s"
  expect player.reason()
    == "Each degree adds 13.5 ms, going by 12 matching pairs. You have 16 of 16 right. One standard error either way gives 60 to 96°/s."
}

test "times that rise only on the mirror pairs have no clear slope" {
  answers = steady_answers(8).map(it => if it.degrees % 40 == 0 {
    Answer { ..it, kind: :mirror }
  } else {
    Answer { ..it, ms: 3000 }
  })

  expect Player(answers: answers).speed() == "No clear slope"
}

test "a score near chance gets no speed and no line, however neat its times" {
  player =
    Player(answers: steady_answers(8).map(it => Answer { ..it, is_correct: it.degrees > 60 }))
  tab = player.tab
  expect player.speed() == "Near chance"
  expect player.reason()
    == "With 5 of 8 right, you could be guessing, so there's no speed to report."
  expect tab.count(css(".graph circle")) == 5 and tab.count(css(".graph .miss")) == 3
  expect tab.count(css(".graph .trend")) == 0 and not tab.has_text(css("main"), "°/s")
}

test "one lucky generation gets no speed while the whole game is near chance" {
  guesses = steady_answers(24).map(it => Answer { ..it, is_correct: it.degrees > 80 })
  player = Player(answers: steady_answers(8) + guesses)
  tab = player.tab
  expect tab.count(css(".graph .trend")) == 0 and not tab.has_text(css("main"), "°/s")
  tab.click("5 rooms")
  expect player.speed() == "Near chance" and player.reason().starts_with("With 20 of 32 right")
}

test "each generation's row, sentence and line tell of its own reading" {
  guessed = steady_answers(8).map(it => Answer { ..it, is_correct: it.degrees > 40 })
  one_miss = steady_answers(7) + [Answer { kind: :same, degrees: 160, ms: 300, is_correct: false }]
  player = Player(
    answers: scattered_answers(8, 1000)
      + flat(steady_answers(8))
      + guessed
      + one_miss
      + steady_answers(7)
  )
  tab = player.tab
  expect player.rows() == [
    "5 rooms 8 of 8 Roughly 50°/s",
    "6 rooms 8 of 8 No clear slope",
    "7 rooms 6 of 8 Near chance",
    "8 rooms 7 of 8 50°/s",
    "9 rooms 7 of 7 Not yet",
    "10 rooms – –",
  ]

  for (rooms, speed, reason, lines) in [
    (
      5,
      "Roughly 50°/s",
      "Each degree adds 20.0 ms, going by 8 matching pairs. You have 8 of 8 right. One standard error either way gives 35 to 90°/s.",
      1,
    ),
    (
      6,
      "No clear slope",
      "You have 8 of 8 right, but the wider turns haven't clearly taken longer.",
      0,
    ),
    (
      7,
      "Near chance",
      "With 6 of 8 right, you could be guessing, so there's no speed to report.",
      0,
    ),
    (
      9,
      "Not yet",
      "Wider turns take longer, and the slope gives your speed. The first reading needs 1 more answer.",
      0,
    ),
    (
      8,
      "50°/s",
      "Each degree adds 20.0 ms, going by 7 matching pairs. You have 7 of 8 right. One standard error either way gives 50 to 50°/s.",
      1,
    ),
  ] {
    tab.click("{rooms} rooms")
    expect tab.texts(css(".notebook h2")) == ["Your speed with {rooms} rooms"]
    expect player.speed() == speed and player.reason() == reason
    expect tab.count(css(".graph .trend")) == lines
  }

  // The last line stops at 140°, since the answer at 160° was wrong.
  expect player.coordinates(".trend", "x1 x2") == [70, 274]
}

test "one answer of 30 s doesn't spoil a game, before a reload or after it" {
  answers = game_with(7, retimed(round_a(), 60, 30_000))
  player = Player(answers: answers)
  tab = player.tab
  for _ in 0..2 {
    expect player.speed() == "50°/s"
    expect player.reason()
      == "Each degree adds 20.0 ms, going by 23 matching pairs. You have 48 of 48 right. 1 lapse is set aside. One standard error either way gives 50 to 50°/s."
    expect tab.texts(css(".prompt p"))
      == ["48 of 48 right, turning burrows at 50 degrees a second."]
    expect player.rows()[2] == "7 rooms 8 of 8 Roughly 50°/s" and player.dots().size == 6
    expect tab.texts(css(".suggestion p"))
      == ["Try 7 rooms next. That home has 3 correct matching pairs to go by."]
    expect player.axis_end() == "4 s" and player.triangles() == ["60° in 30.0 s, lapse"]
    expect tab.attribute(css(".generation-3 .lapse"), "transform") == "translate(138 10)"
    tab.click("7 rooms")
    expect tab.texts(css(".notebook li"))[2] == "60° in 30.0 s, lapse"
    expect player.reason()
      .contains("3 matching pairs. You have 8 of 8 right. 1 lapse is set aside.")
    expect tab.count(css(".graph circle")) == 7 and player.triangles().size == 1
    tab.click("6 rooms")
    expect not player.reason().contains("lapse")
    expect player.axis_end() == "4 s" and player.triangles().is_empty()
    expect player.saved().first_round_answers == answers
    tab.reload()
  }
}

test "an answer of 10.0 s is fitted, and one of 10.1 s isn't" {
  // The graph puts 140° at x = 274, and 100° at x = 206.
  (ms, expected, line_end) =
    each((10_000, "Roughly 15°/s", "274"), (10_100, "Roughly 50°/s", "206"))
  player = Player(answers: retimed(round_a(), 140, ms))
  expect player.speed() == expected and player.triangles().is_empty() == (ms == 10_000)
  expect player.tab.attribute(css(each(".overall .trend", ".generation-1 .trend")), "x2")
    == line_end
}

test "an answer of three usual times is fitted, and a slower one isn't" {
  slow = retimed(retimed(retimed(round_a(5000), 20, 3000), 60, 4000), 100, 6000)
  var player = Player(answers: retimed(slow, 140, 15_000))
  expect player.speed() == "Roughly 11°/s" and player.triangles().is_empty()
  player = Player(answers: retimed(slow, 140, 15_100))
  expect player.triangles() == ["140° in 15.1 s, lapse"]
  expect player.dots() == ["5 rooms: Roughly 27°/s, 22 to 33°/s"]
}

test "a missed lapse counts as wrong, and two put a round near chance" {
  one = retimed(missing_mirrors(1, round_a()), 40, 30_000)
  var player = Player(answers: one)
  expect player.rows()[0] == "5 rooms 7 of 8 Roughly 50°/s" and player.axis_end() == "4 s"
  player.tab.click("5 rooms")
  expect player.tab.texts(css(".notebook li"))[1] == "40° in 30.0 s, mirror, wrong, lapse"
  expect player.triangles().size == 1 and player.tab.count(css(".graph .miss")) == 0

  player = Player(answers: retimed(missing_mirrors(1, one), 80, 30_000))
  expect player.rows()[0] == "5 rooms 6 of 8 Near chance"
  expect player.reason()
    == "With 6 of 8 right, you could be guessing, so there's no speed to report. 2 lapses are set aside."
}

test "a lapse can leave a home with too few matches, and that home is suggested" {
  player = Player(answers: game_with(8, retimed(mixed_answers([20, 60, 140]), 60, 30_000)))
  expect player.rows()[3] == "8 rooms 8 of 8 Too few matches"
  expect player.tab.texts(css(".suggestion p"))
    == ["Try 8 rooms next. That home has 2 correct matching pairs to go by."]
  expect player.speed() == "50°/s" and player.reason().contains("going by 22 matching pairs.")
  player.tab.click("8 rooms")
  expect player.reason()
    == "You have 8 of 8 right, but a speed needs three matching pairs answered correctly. 1 lapse is set aside."
}

test "a home that's slow throughout has no lapse, even in the whole game" {
  player = Player(answers: game_with(10, round_a().map(it => Answer { ..it, ms: 5 * it.ms })))
  expect player.rows()[5] == "10 rooms 8 of 8 Roughly 10°/s"
  expect player.reason().contains("going by 24 matching pairs.")
  expect player.triangles().is_empty() and player.axis_end() == "20 s"
}

test "a lapse stops being one when a slower round raises its home's usual time" {
  set_time_limit(120s)
  player = Player(answers: retimed(round_a(), 140, 11_000))
  expect player.speed() == "Roughly 50°/s" and player.triangles() == ["140° in 11.0 s, lapse"]
  slower = retimed_matches(mixed_answers([40, 80, 120, 160], 8000), degrees => 2000 + 50 * degrees)
  player.visit(5, slower)
  expect player.speed() == "15°/s" and player.dots() == ["5 rooms: 15°/s, 13 to 20°/s"]
  expect player.triangles().is_empty() and player.axis_end() == "12 s"
}

test "a game that was saved without kinds has its lapse set aside too" {
  player = Player()
  player.tab.store(:local, "family", round_a_without_kinds.replace("2200", "30000"))
  player.tab.reload()
  expect player.speed() == "Roughly 101°/s" and player.triangles() == ["60° in 30.0 s, lapse"]
  expect player.reason().contains("going by 7 matching pairs.")
  expect player.reason()
    .ends_with("1 lapse is set aside. One standard error either way gives 70 to 186°/s.")
}

test "a reason with no range ends with its lapses" {
  (count, ending) = each((7, "needs 1 more answer."), (8, "haven't clearly taken longer."))
  expect Player(answers: retimed(flat(round_a()), 60, 30_000)[..count])
    .reason()
    .ends_with("{ending} 1 lapse is set aside.")
}

test "while the whole game is near chance, a home's reason counts its own lapses" {
  one = retimed(missing_mirrors(3, round_a()), 60, 30_000)
  player = Player(answers: one + retimed(one, 40, 30_000) + missing_mirrors(3, round_a()))
  expect player.reason().ends_with("no speed to report. 3 lapses are set aside.")
  for (rooms, aside) in [(5, " 1 lapse is set aside."), (6, " 2 lapses are set aside."), (7, "")] {
    player.tab.click("{rooms} rooms")
    expect player.reason()
      == "With 15 of 24 right in the whole game, there's no speed to report for any home.{aside}"
  }
}

test "a full game that's nearly all lapses keeps its score and its speed" {
  // Each home has 3 quick matching pairs, 2 slow ones and 27 slow mirror pairs.
  slow = Answer { kind: :same, degrees: 180, ms: 45_000, is_correct: true }
  home = steady_answers(3) + [slow, slow] + List.filled(27, Answer { ..slow, kind: :mirror })
  later = List.filled_by(6, i => back_in(i + 1, home[8..])).flat_map(it => it)
  player = Player(answers: six_times(home[..8]), later: later)
  expect player.reason()
    == "Each degree adds 20.0 ms, going by 18 matching pairs. You have 192 of 192 right. 174 lapses are set aside. One standard error either way gives 50 to 50°/s."
  expect player.rows() == List.filled_by(6, i => "{5 + i} rooms 32 of 32 Roughly 50°/s")
  expect player.axis_end() == "4 s" and player.tab.count(css(".graph .lapse")) == 174
}

test "the table stays put when a reason with a range gives way to a shorter one" {
  guesses = steady_answers(8).map(it => Answer { ..it, is_correct: it.degrees > 80 })
  var answers = scattered_answers(40, 1000) + guesses

  // Lapses make the reason longer still.
  for at in 0..each(0, 10) { answers[4 * at].ms = 45_000 }
  tab = Player(answers: answers).tab
  for width in [320, 360, 390, 480, 961, 1366] {
    tab.resize(width, 2000)
    place = tab.bounding_box("10 rooms").y
    tab.click("10 rooms")
    expect tab.bounding_box("10 rooms").y == place
  }
}

test "the table shows the whole of each reading on a phone" {
  tab = Player(answers: round_a() + mixed_answers([])).tab
  tab.resize(each(320, 360), 640)
  graph = tab.bounding_box(css(".graph"))
  for cell in tab.bounding_boxes(css("tbody td")) {
    expect cell.x + cell.width < graph.x + graph.width + 1.0
  }
}
