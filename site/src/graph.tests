import test_tabs { css }

import ./answer { Answer }
import ./made_up { retimed, round_a }
import ./playing { Player }
import ./slow_models { lapses_by_hand }

with test_tabs

test "the graph's labels are where their values are, and its height has room for a slow miss" {
  // The miss takes just under three times as long as this, so it isn't a lapse.
  hit = Answer { kind: :same, degrees: 45, ms: 4040, is_correct: true }
  miss = Answer { kind: :same, degrees: 180, ms: 12_000, is_correct: false }
  player = Player(answers: [hit, miss])
  tab = player.tab
  expect tab.texts(css(".graph text[y='226']")) == ["0°", "45°", "90°", "135°", "180°"]
  expect tab.texts(css(".graph text:is([x='112.5'], [x='342'])")) == ["45°", "180°"]
  expect tab.texts(css(".graph .time")) == ["0 s", "3 s", "6 s", "9 s", "12 s"]
  expect player.coordinates(".graph circle", "cx cy") == [113, 143]
  expect tab.attribute(css(".miss"), "transform") == "translate(342 10)"
  expect tab.name_of(css(".graph circle")) == "45° in 4.0 s"
}

test "a mirror pair is a ring, or a cross if it's missed, and is listed as a mirror after a reload" {
  var answers = round_a()
  player = Player(answers: answers)
  tab = player.tab
  tab.click("5 rooms")
  expect tab.count(css(".graph circle:not(.ring)")) == 4 and tab.count(css(".graph .ring")) == 4
  expect player.coordinates(".graph :nth-child(1 of .ring)", "cx cy") == [104, 60]
  expect tab.texts(css(".notebook li"))[..2] == ["20° in 1.4 s", "40° in 3.0 s, mirror"]

  answers[1].is_correct = false
  missed = Player(answers: answers).tab
  missed.reload()
  missed.click("5 rooms")
  expect missed.count(css(".graph .ring")) == 3 and missed.count(css(".graph .miss")) == 1
  expect missed.texts(css(".notebook li"))[1] == "40° in 3.0 s, mirror, wrong"
}

test "a lapse is on the top edge, even where a slower home makes the axis reach past it" {
  slower = round_a().map(it => Answer { ..it, ms: 5 * it.ms })
  player = Player(answers: retimed(round_a(), 160, 11_000) + slower)
  expect player.axis_end() == "20 s" and player.triangles() == ["160° in 11.0 s, mirror, lapse"]
  expect player.tab.attribute(css(".generation-1 .lapse"), "transform") == "translate(308 10)"
}

test "the key explains all four marks, and doesn't shrink or get cut off on a phone" {
  tab = Player(answers: round_a()).tab
  expect tab.texts(css(".key span"))
    == ["● matching pair, right", "○ mirror pair, right", "× wrong", "▲ lapse"]
  tab.resize(1366, 800)
  widths = tab.bounding_boxes(css(".key span")).map(box => box.width)
  tab.resize(320, 640)
  for i, box in tab.bounding_boxes(css(".key span")) {
    expect box.width.is_near(widths[i], 0.5) and box.x >= 0.0 and box.x + box.width <= 320.0
  }
}

test "a dot's angle and time can be found out with the keyboard alone" {
  tab = Player(answers: [Answer { kind: :same, degrees: 45, ms: 3040, is_correct: true }]).tab
  place = tab.bounding_box("5 rooms").y
  tab.press_in("5 rooms", "enter")
  expect tab.texts(css(".notebook li")) == ["45° in 3.0 s"]
  expect tab.bounding_box("5 rooms").y == place
}

type Answers = List<Answer> where it.size <= 48

test "every answer is written out for the keyboard, and no tooltip says more" (answers: Answers) {
  set_time_limit(120s)
  tab = Player(answers: answers).tab
  expect tab.count(css("main :is(title, [title])")) == answers.size
  for i, own in answers.chunks(8) {
    tab.press_in("{5 + i} rooms", "enter")
    lapses = lapses_by_hand(own)
    written = List.filled_by(own.size, at => {
      answer = own[at]
      aside = if lapses[at] { ", lapse" } else { "" }
      note = match (answer.kind, answer.is_correct) {
        (some(:mirror), true) => ", mirror"
        (some(:mirror), false) => ", mirror, wrong"
        (_, true) => ""
        (_, false) => ", wrong"
      }

      "{answer.degrees}° in {(F64(answer.ms) / 1000.0).to_fixed(1)} s{note}{aside}"
    })

    expect tab.texts(css(".notebook li")) == written
    expect tab.count(css(".graph .ring")) == written.count(it => it.ends_with(", mirror"))
    expect tab.count(css(".graph .lapse")) == lapses.count(it => it)
    for nth, text in written {
      expect tab.name_of(css(".graph :nth-child({nth + 1} of circle, .miss, .lapse)")) == text
    }
  }
}
