import test_tabs { BrowserTab, css }

import ./made_up {
  flat, mixed_answers, reading_of, retimed, retimed_matches, round_a, round_a_without_kinds,
  scattered_answers, steady_answers,
}
import ./playing { Player }
import ./slow_models { lapses_by_hand }
import ./speed { Answer }

with test_tabs

// The graph puts 0° at x = 36 with 1.7 to a degree, and 0 s at y = 210 with the top at y = 10.
fn coordinates(tab: BrowserTab, selector: Str, names: Str) -> List<Int?> {
  names.words()
    .list()
    .map(name => (try (try tab.attribute(css(selector), name)).to_float()).round().to_int())
}

test "before any answers, there's no speed and nothing is plotted" {
  player = Player()
  tab = player.tab
  expect player.speed() == "Not yet" and player.reason().ends_with("needs 8 more answers.")
  expect tab.count(css(".graph circle, .graph .trend")) == 0
  expect tab.is_disabled("5 rooms")
}

test "the speed, the graph and the table agree with sums done by hand" {
  // The second generation takes 40 ms a degree, so the two together take 30.
  slower = retimed_matches(steady_answers(8), degrees => 1000 + 40 * degrees)
  miss = Answer { kind: :same, degrees: 100, ms: 800, is_correct: false }
  player = Player(answers: steady_answers(8) + slower + [miss])
  tab = player.tab
  expect player.speed() == "33°/s"
  expect player.reason()
    == "Each degree adds 30.0 ms, going by 16 matching pairs. You have 16 of 17 right. One standard error either way gives 31 to 37°/s."
  expect player.rows() == [
    "5 rooms 8 of 8 50°/s",
    "6 rooms 8 of 8 25°/s",
    "7 rooms 0 of 1 Not yet",
    "8 rooms – –",
    "9 rooms – –",
    "10 rooms – –",
  ]
  expect tab.texts(css(".graph .time")) == ["0 s", "2 s", "4 s", "6 s", "8 s"]
  expect tab.count(css(".graph circle")) == 16
  expect coordinates(tab, ".graph .generation-2 circle:last-of-type", "cx cy") == [308, 25]
  expect tab.attribute(css(".generation-3 .miss"), "transform") == "translate(206 190)"
  expect coordinates(tab, ".overall .trend", "x1 y1 x2 y2") == [70, 170, 308, 65]
  expect coordinates(tab, ".generation-1 .trend", "x1 y1 x2 y2") == [70, 175, 308, 105]

  tab.click("6 rooms")
  expect player.speed() == "25°/s" and tab.count(css(".graph circle")) == 8
  expect coordinates(tab, ".trend", "x1 y1 x2 y2") == [70, 165, 308, 25]

  // Space works the button that has the focus, and doesn't start the clock.
  tab.press("space")
  expect player.speed() == "33°/s" and tab.is_visible("Carry on")
}

test "the whole game has its homes' speed, though the larger homes take longer" {
  answers = [5, 6, 7, 8, 9, 10].flat_map(rooms => {
    round = mixed_answers(if rooms <= 7 { [80, 100, 140, 160] } else { [20, 40, 80, 100] })
    retimed_matches(round, degrees => 1000 + 20 * degrees + 500 * (rooms - 5))
  })

  player = Player(answers: answers)
  tab = player.tab
  expect player.rows() == List.filled_by(6, i => "{5 + i} rooms 8 of 8 Roughly 50°/s")
  expect player.speed() == "50°/s"
  expect player.reason()
    == "Each degree adds 20.0 ms, going by 24 matching pairs. You have 48 of 48 right. One standard error either way gives 50 to 50°/s."
  outcome = "48 of 48 right, turning burrows at 50 degrees a second."
  expect tab.texts(css(".prompt p")) == [outcome]
  tab.click("Copy my result")
  expect tab.copied() == "Same Burrow or Mirror: {outcome}"

  // The white line goes from 2.65 s at 20° to 5.45 s at 160°, on an axis of 8 s.
  expect coordinates(tab, ".overall .trend", "x1 y1 x2 y2") == [70, 144, 308, 74]
}

test "two homes with different speeds share a slope, which leans to the wider spread of angles" {
  slower = retimed_matches(mixed_answers([20, 40, 60]), degrees => 3000 + 30 * degrees)
  player = Player(answers: round_a() + slower)
  expect player.rows()[..2] == ["5 rooms 8 of 8 Roughly 50°/s", "6 rooms 8 of 8 Roughly 33°/s"]
  expect player.speed() == "48°/s"
  expect player.reason()
    == "Each degree adds 20.9 ms, going by 7 matching pairs. You have 16 of 16 right. One standard error either way gives 45 to 51°/s."
}

test "a home's only matching pair is counted, and doesn't tilt the whole game's line" {
  player = Player(answers: round_a() + retimed(mixed_answers([160]), 160, 9000))
  tab = player.tab
  expect player.speed() == "Roughly 50°/s"
  expect player.reason()
    == "Each degree adds 20.0 ms, going by 5 matching pairs. You have 16 of 16 right. One standard error either way gives 50 to 50°/s."

  // The line passes through 3.88 s at 96°, on an axis of 12 s.
  expect coordinates(tab, ".overall .trend", "x1 y1 x2 y2") == [70, 171, 308, 124]
}

test "the whole game has no clear slope until it has a degree of freedom" {
  var player = Player(answers: mixed_answers([20, 60]) + mixed_answers([140]))
  expect player.speed() == "No clear slope" and player.tab.count(css(".graph .trend")) == 0
  player = Player(answers: mixed_answers([20, 60]) + mixed_answers([100, 140]))
  expect player.speed() == "Roughly 50°/s" and player.tab.count(css(".overall .trend")) == 1
  expect player.reason().contains("going by 4 matching pairs.")
}

test "the whole game has no clear slope while no home has two different angles" {
  at_one_angle = [0, 7].flat_map(i => List.filled(8, steady_answers(8)[i]))
  expect Player(answers: at_one_angle).speed() == "No clear slope"
}

test "the speed and the lines come from the matching pairs, and the score from all of them" {
  player = Player(answers: round_a())
  tab = player.tab
  reason = "Each degree adds 20.0 ms, going by 4 matching pairs. You have 8 of 8 right. One standard error either way gives 50 to 50°/s."
  expect player.speed() == "Roughly 50°/s" and player.reason() == reason
  expect player.rows()[0] == "5 rooms 8 of 8 Roughly 50°/s"

  // Both lines go from 1.4 s at 20° to 3.8 s at 140°.
  expect coordinates(tab, ".overall .trend", "x1 y1 x2 y2") == [70, 140, 274, 20]
  expect coordinates(tab, ".generation-1 .trend", "x1 y1 x2 y2") == [70, 140, 274, 20]
  tab.click("5 rooms")
  expect player.speed() == "Roughly 50°/s" and player.reason() == reason
}

test "missed mirror pairs count toward chance, though every matching pair was right" {
  var answers = round_a()
  answers[1].is_correct = false
  var player = Player(answers: answers)
  expect player.speed() == "Roughly 50°/s"
  expect player.reason()
    == "Each degree adds 20.0 ms, going by 4 matching pairs. You have 7 of 8 right. One standard error either way gives 50 to 50°/s."
  answers[3].is_correct = false
  player = Player(answers: answers)
  expect player.speed() == "Near chance" and player.tab.count(css(".graph .trend")) == 0
}

test "two matching pairs are too few for a speed or a line, and three are enough" {
  player = Player(answers: mixed_answers([20, 140]))
  tab = player.tab
  expect player.speed() == "Too few matches"
  expect player.reason()
    == "You have 8 of 8 right, but a speed needs three matching pairs answered correctly."
  expect player.rows()[0] == "5 rooms 8 of 8 Too few matches"
  expect tab.count(css(".graph .trend")) == 0
  expect Player(answers: mixed_answers([20, 60, 140])).speed() == "Roughly 50°/s"
}

test "a generation with too few matches lends them to the whole game, and chance comes first" {
  sparse = mixed_answers([20, 140])
  player = Player(answers: sparse + sparse)
  tab = player.tab
  expect player.speed() == "Roughly 50°/s" and tab.count(css(".graph .trend")) == 1
  tab.click("6 rooms")
  expect player.speed() == "Too few matches" and tab.count(css(".graph .trend")) == 0

  misses = sparse.map(it => Answer { ..it, is_correct: false })
  expect Player(answers: sparse + misses).rows()[0] == "5 rooms 8 of 8 Near chance"
}

test "a speed from six matching pairs is rough however neat they are, and one from seven isn't" {
  (last_match, expected) = each((120, "Roughly 50°/s"), (140, "50°/s"))
  answers = steady_answers(8)
    .map(it => Answer { ..it, kind: if it.degrees > last_match { :mirror } else { :same } })
  expect Player(answers: answers).speed() == expected
}

test "a game that was saved without kinds keeps its speed, and can be played on" {
  set_time_limit(120s)
  player = Player()
  tab = player.tab
  tab.store(:local, "family", round_a_without_kinds)
  tab.reload()
  expect player.speed() == "Roughly 95°/s" and tab.count(css(".graph circle:not(.ring)")) == 8

  player.play(round_a())
  expect player.rows()[..2] == ["5 rooms 8 of 8 Roughly 95°/s", "6 rooms 8 of 8 Roughly 50°/s"]
  expect player.speed() == "74°/s"
  expect player.reason()
    == "Each degree adds 13.5 ms, going by 12 matching pairs. You have 16 of 16 right. One standard error either way gives 60 to 96°/s."
}

test "times that rise only on the mirror pairs have no clear slope" {
  answers = steady_answers(8).map(it => if it.degrees % 40 == 0 {
    Answer { ..it, kind: :mirror }
  } else {
    Answer { ..it, ms: 3000 }
  })

  expect Player(answers: answers).speed() == "No clear slope"
}

test "a score near chance gets no speed and no line, however neat its times" {
  player =
    Player(answers: steady_answers(8).map(it => Answer { ..it, is_correct: it.degrees > 60 }))
  tab = player.tab
  expect player.speed() == "Near chance"
  expect player.reason()
    == "With 5 of 8 right, you could be guessing, so there's no speed to report."
  expect tab.count(css(".graph circle")) == 5 and tab.count(css(".graph .miss")) == 3
  expect tab.count(css(".graph .trend")) == 0 and not tab.has_text(css("main"), "°/s")
}

test "flat times get no speed, and scattered ones get a rough one" {
  expect headline(reading_of(flat(steady_answers(8)))) == "No clear slope"
  var scattered = steady_answers(8)
  scattered[3].ms += 3000
  scattered[4].ms += 3000
  expect headline(reading_of(scattered)) == "Roughly 50°/s"
}

test "one lucky generation gets no speed while the whole game is near chance" {
  guesses = steady_answers(24).map(it => Answer { ..it, is_correct: it.degrees > 80 })
  player = Player(answers: steady_answers(8) + guesses)
  tab = player.tab
  expect tab.count(css(".graph .trend")) == 0 and not tab.has_text(css("main"), "°/s")
  tab.click("5 rooms")
  expect player.speed() == "Near chance" and player.reason().starts_with("With 20 of 32 right")
}

test "each generation's row, sentence and line tell of its own reading" {
  guessed = steady_answers(8).map(it => Answer { ..it, is_correct: it.degrees > 40 })
  one_miss = steady_answers(7) + [Answer { kind: :same, degrees: 160, ms: 300, is_correct: false }]
  player = Player(
    answers: scattered_answers(8, 1000)
      + flat(steady_answers(8))
      + guessed
      + one_miss
      + steady_answers(7)
  )
  tab = player.tab
  expect player.rows() == [
    "5 rooms 8 of 8 Roughly 50°/s",
    "6 rooms 8 of 8 No clear slope",
    "7 rooms 6 of 8 Near chance",
    "8 rooms 7 of 8 50°/s",
    "9 rooms 7 of 7 Not yet",
    "10 rooms – –",
  ]

  for (rooms, speed, reason, lines) in [
    (
      5,
      "Roughly 50°/s",
      "Each degree adds 20.0 ms, going by 8 matching pairs. You have 8 of 8 right. One standard error either way gives 35 to 90°/s.",
      1,
    ),
    (
      6,
      "No clear slope",
      "You have 8 of 8 right, but the wider turns haven't clearly taken longer.",
      0,
    ),
    (
      7,
      "Near chance",
      "With 6 of 8 right, you could be guessing, so there's no speed to report.",
      0,
    ),
    (
      9,
      "Not yet",
      "Wider turns take longer, and the slope gives your speed. The first reading needs 1 more answer.",
      0,
    ),
    (
      8,
      "50°/s",
      "Each degree adds 20.0 ms, going by 7 matching pairs. You have 7 of 8 right. One standard error either way gives 50 to 50°/s.",
      1,
    ),
  ] {
    tab.click("{rooms} rooms")
    expect tab.texts(css(".notebook h2")) == ["Your speed with {rooms} rooms"]
    expect player.speed() == speed and player.reason() == reason
    expect tab.count(css(".graph .trend")) == lines
  }

  // The last line stops at 140°, since the answer at 160° was wrong.
  expect coordinates(tab, ".trend", "x1 x2") == [70, 274]
}

test "the graph's labels are where their values are, and its height has room for a slow miss" {
  // The miss takes just under three times as long as this, so it isn't a lapse.
  hit = Answer { kind: :same, degrees: 45, ms: 4040, is_correct: true }
  tab = Player(answers: [
    hit,
    Answer { kind: :same, degrees: 180, ms: 12_000, is_correct: false },
  ]).tab
  expect tab.texts(css(".graph text[y='226']")) == ["0°", "45°", "90°", "135°", "180°"]
  expect tab.texts(css(".graph text:is([x='112.5'], [x='342'])")) == ["45°", "180°"]
  expect tab.texts(css(".graph .time")) == ["0 s", "3 s", "6 s", "9 s", "12 s"]
  expect coordinates(tab, ".graph circle", "cx cy") == [113, 143]
  expect tab.attribute(css(".miss"), "transform") == "translate(342 10)"
  expect tab.name_of(css(".graph circle")) == "45° in 4.0 s"
}

test "a dot's angle and time can be found out with the keyboard alone" {
  tab = Player(answers: [Answer { kind: :same, degrees: 45, ms: 3040, is_correct: true }]).tab
  place = tab.bounding_box("5 rooms").y
  tab.press_in("5 rooms", "enter")
  expect tab.texts(css(".notebook li")) == ["45° in 3.0 s"]
  expect tab.bounding_box("5 rooms").y == place
}

test "the table stays put when a reason with a range gives way to a shorter one" {
  guesses = steady_answers(8).map(it => Answer { ..it, is_correct: it.degrees > 80 })
  var answers = scattered_answers(40, 1000) + guesses

  // Lapses make the reason longer still.
  for at in 0..each(0, 10) { answers[4 * at].ms = 45_000 }
  tab = Player(answers: answers).tab
  for width in [320, 360, 390, 480, 961, 1366] {
    tab.resize(width, 2000)
    place = tab.bounding_box("10 rooms").y
    tab.click("10 rooms")
    expect tab.bounding_box("10 rooms").y == place
  }
}

test "a mirror pair is a ring, or a cross if it's missed, and is listed as a mirror after a reload" {
  var answers = round_a()
  tab = Player(answers: answers).tab
  tab.click("5 rooms")
  expect tab.count(css(".graph circle:not(.ring)")) == 4 and tab.count(css(".graph .ring")) == 4
  expect coordinates(tab, ".graph :nth-child(1 of .ring)", "cx cy") == [104, 60]
  expect tab.texts(css(".notebook li"))[..2] == ["20° in 1.4 s", "40° in 3.0 s, mirror"]

  answers[1].is_correct = false
  missed = Player(answers: answers).tab
  missed.reload()
  missed.click("5 rooms")
  expect missed.count(css(".graph .ring")) == 3 and missed.count(css(".graph .miss")) == 1
  expect missed.texts(css(".notebook li"))[1] == "40° in 3.0 s, mirror, wrong"
}

test "the key explains all four marks, and doesn't shrink or get cut off on a phone" {
  tab = Player(answers: round_a()).tab
  expect tab.texts(css(".key span"))
    == ["● matching pair, right", "○ mirror pair, right", "× wrong", "▲ lapse"]
  tab.resize(1366, 800)
  widths = tab.bounding_boxes(css(".key span")).map(box => box.width)
  tab.resize(320, 640)
  for i, box in tab.bounding_boxes(css(".key span")) {
    expect box.width.is_near(widths[i], 0.5) and box.x >= 0.0 and box.x + box.width <= 320.0
  }
}

test "the table shows the whole of each reading on a phone" {
  tab = Player(answers: round_a() + mixed_answers([])).tab
  tab.resize(each(320, 360), 640)
  graph = tab.bounding_box(css(".graph"))
  for cell in tab.bounding_boxes(css("tbody td")) {
    expect cell.x + cell.width < graph.x + graph.width + 1.0
  }
}

type Answers = List<Answer> where it.size <= 48

test "every answer is written out for the keyboard, and no tooltip says more" (answers: Answers) {
  set_time_limit(120s)
  tab = Player(answers: answers).tab
  expect tab.count(css("main :is(title, [title])")) == answers.size
  for i, own in answers.chunks(8) {
    tab.press_in("{5 + i} rooms", "enter")
    lapses = lapses_by_hand(own)
    written = List.filled_by(own.size, at => {
      answer = own[at]
      aside = if lapses[at] { ", lapse" } else { "" }
      note = match (answer.kind, answer.is_correct) {
        (some(:mirror), true) => ", mirror"
        (some(:mirror), false) => ", mirror, wrong"
        (_, true) => ""
        (_, false) => ", wrong"
      }

      "{answer.degrees}° in {(F64(answer.ms) / 1000.0).to_fixed(1)} s{note}{aside}"
    })

    expect tab.texts(css(".notebook li")) == written
    expect tab.count(css(".graph .ring")) == written.count(it => it.ends_with(", mirror"))
    expect tab.count(css(".graph .lapse")) == lapses.count(it => it)
    for nth, text in written {
      expect tab.name_of(css(".graph :nth-child({nth + 1} of circle, .miss, .lapse)")) == text
    }
  }
}
