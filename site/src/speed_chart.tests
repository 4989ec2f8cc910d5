import test_tabs { BrowserTab, css, role, wait }

import ./answer { Answer }
import ./made_up {
  back_in, family_with, flat, game_with, missing_mirrors, mixed_answers, round_a, round_b,
  steady_answers,
}
import ./playing { Player }
import ./speed

with test_tabs

// Round A with two of its times changed, so that its slope only just beats its error.
fn wild_round() -> List<Answer> {
  var answers = round_a()
  answers[2].ms = 3400
  answers[4].ms = 1800
  answers
}

fn number(tab: BrowserTab, selector: Str, name: Str) -> F64 {
  tab.attribute(css(".speed-chart {selector}"), name)?.to_float() else panic("it's a number")
}

// Reads a height off the chart, whose axis runs from 0 at y = 230 up to its last label at y = 30.
fn speed_at(tab: BrowserTab, selector: Str, name: Str) -> Int? {
  highest = try (try tab.texts(css(".speed-label")).last()).replace(",", "").to_float()
  (highest * (230.0 - number(tab, selector, name)) / 200.0).round().to_int()
}

fn low_dot_and_high(tab: BrowserTab, rooms: Int) -> List<Int?> {
  home = ".generation-{rooms - 4}"
  [("bar", "y1"), ("dot", "cy"), ("bar", "y2")].map(
    ((part, name)) => speed_at(tab, "{home} .{part}", name)
  )
}

test "each dot is over its rooms and level with its speed, and its bar spans its range" {
  player = Player(
    answers: game_with(8, mixed_answers([20, 140])),
    later: back_in(3, round_b()) + back_in(6, round_b()[..3]),
  )
  tab = player.tab
  expect tab.is_visible(role(:group, "Speed as the homes grow"))
  expect tab.texts(css(".speed-chart .rooms")) == ["5", "6", "7", "8", "9", "10"]
  expect tab.texts(css(".speed-label")) == ["0", "15", "30", "45", "60"]
  expect tab.texts(css(".speed-label:is([y='234'], [y='134'], [y='34'])")) == ["0", "30", "60"]
  expect low_dot_and_high(tab, 5) == [50, 50, 50]
  expect low_dot_and_high(tab, 7) == [39, 42, 47] and not player.is_dashed(7)
  expect low_dot_and_high(tab, 10) == [49, 52, 55] and player.is_dashed(10)
  expect tab.count(css(".speed-chart :is(.generation-4, .arrow, .why-empty)")) == 0
  for rooms in [5, 6, 7, 9, 10] {
    x = number(tab, ".generation-{rooms - 4} .dot", "cx")
    expect tab.texts(css(".speed-chart .rooms[x='{x}']")) == ["{rooms}"]
  }

  // Singling out a home leaves the others on this chart.
  tab.click("7 rooms")
  expect player.dots().size == 5
}

test "the axis is scaled to the dots, and a bar that passes its top ends in an arrow" {
  player = Player(answers: wild_round())
  tab = player.tab
  expect player.speed() == "Roughly 71°/s"
  expect player.range() == "37 to 786°/s."
  expect tab.texts(css(".speed-label")) == ["0", "25", "50", "75", "100"]
  expect low_dot_and_high(tab, 5) == [37, 71, 100] and player.is_dashed(5)
  arrow = tab.bounding_box(css(".arrow"))
  expect arrow.y < tab.bounding_box(css(".speed-chart .rule[y1='30']")).y < arrow.y + arrow.height
  expect not arrow.overlaps(tab.bounding_box(css(".dot")))
}

test "any speed fits under the top of the axis, and reaches at least half of the way" (
  ms_a_degree: u8,
) {
  answers = steady_answers(8).map(it => Answer { ..it, ms: (Int(ms_a_degree) + 1) * it.degrees })
  dots = dots_of(family_with(answers))
  scale = Scale.fitting(dots)
  expect top + 20.0 < scale.y_of(speed.degrees_per_second(dots[0].found)) <= (top + bottom) / 2.0
}

test "a dot's tooltip shows for the pointer, and for the keyboard" {
  tab = Player(answers: wild_round() + round_a() + round_a(), later: back_in(3, round_b())).tab

  // The window holds the whole page, since scrolling puts a tooltip away.
  tab.resize(each(320, 1366), 2000)
  wait(200ms)
  tab.hover(css(".speed-chart .generation-3 .target"))
  wait(400ms)
  expect tab.texts(role(:tooltip)) == ["7 rooms: 42°/s, 39 to 47°/s"]

  tab.hover(css("h1"))
  tab.focus("7 rooms")
  for tip in [
    "5 rooms: Roughly 71°/s, 37 to 786°/s",
    "6 rooms: Roughly 50°/s, 50 to 50°/s",
    "7 rooms: 42°/s, 39 to 47°/s",
  ] {
    tab.press("tab")
    wait(400ms)
    expect tab.texts(role(:tooltip)) == [tip]
    box = tab.bounding_box(role(:tooltip))
    expect box.x >= 0.0 and not tab.overflows_horizontally(css("html"))
  }
}

test "a dot is read out over the chart when it's tapped, or tabbed to from far away" {
  tab = Player(answers: wild_round()).tab
  tab.resize(320, 640)
  if each(true, false) {
    tab.tap(css(".speed-chart .target"))
  } else {
    tab.focus("5 rooms")
    tab.scroll_by("5 rooms", 0.0, -2000.0)
    tab.press("tab")
  }

  expect tab.texts(css(".note")) == ["5 rooms: Roughly 71°/s, 37 to 786°/s"]
  expect 0.0 < tab.bounding_box(css(".note")).y < 620.0
  tab.focus("5 rooms")
  expect tab.texts(css(".note"))[0].starts_with("A bar is one standard error either way")
}

test "an empty chart says why it's empty" {
  each_has = "There's nothing to chart, since each home that you've played through has"
  (answers, reason) = each(
    (
      steady_answers(each(0, 7)),
      "There's nothing to chart yet, since a home's speed takes at least eight answers.",
    ),
    (
      round_a() + missing_mirrors(7, mixed_answers([])),
      "There's nothing to chart while the whole game is near chance.",
    ),
    (mixed_answers([20, 140]) + round_a()[..3], "{each_has} too few matches."),
    (
      flat(round_a()) + missing_mirrors(2, round_a()),
      "{each_has} no clear slope or a score near chance.",
    ),
  )
  player = Player(answers: answers)
  expect player.dots().is_empty() and player.tab.texts(css(".speed-chart p")) == [reason]
}

test "the whole game can have a speed while the chart has all three reasons to be empty" {
  player =
    Player(answers: mixed_answers([20, 140]) + flat(round_a()) + missing_mirrors(2, round_a()))
  expect player.speed() == "76°/s" and player.range() == "59 to 108°/s."
  expect player.tab.texts(css(".speed-chart p")) == [
    "There's nothing to chart, since each home that you've played through has too few matches or no clear slope or a score near chance.",
  ]
}
