import test_tabs { BoundingBox, BrowserTab, css, open_blank_tab, open_tab, role, wait }

import ./layout { expect_nothing_cut_off, is_in_window }
import ./made_up { family_with, round_a, steady_answers }
import ./playing { Player }

with test_tabs

const round_a_as_saved = `{"kind":"same","degrees":20,"ms":1400,"is_correct":true},`
  + `{"kind":"mirror","degrees":40,"ms":3000,"is_correct":true},`
  + `{"kind":"same","degrees":60,"ms":2200,"is_correct":true},`
  + `{"kind":"mirror","degrees":80,"ms":3000,"is_correct":true},`
  + `{"kind":"same","degrees":100,"ms":3000,"is_correct":true},`
  + `{"kind":"mirror","degrees":120,"ms":3000,"is_correct":true},`
  + `{"kind":"same","degrees":140,"ms":3800,"is_correct":true},`
  + `{"kind":"mirror","degrees":160,"ms":3000,"is_correct":true}`

// The text is written out, so that a field that's renamed in the code can't change it unnoticed.
test "a game is saved and backed up in the form that players' browsers already hold" {
  player = Player()
  tab = player.tab
  start = `{"seed":12,"answers":[` + round_a_as_saved + "," + round_a_as_saved + "],"
  tab.store(:local, "family", start + `"pairs_dealt":16}`)
  tab.reload()
  tab.click("More with 5 rooms")
  for _ in 0..3 {
    player.call_pair()
    wait(1s)
    tab.click("Same")
  }

  wait(2s)
  ms = player.saved().later.map(it => "{it.answer.ms}")
  expected = start
    + `"pairs_dealt":19,"later":[`
    + (
      `{"generation":1,"answer":{"kind":"same","degrees":100,"ms":` + ms[0]
        + `,"is_correct":true}},`
    )
    + (
      `{"generation":1,"answer":{"kind":"mirror","degrees":60,"ms":` + ms[1]
        + `,"is_correct":false}},`
    )
    + (
      `{"generation":1,"answer":{"kind":"mirror","degrees":40,"ms":` + ms[2]
        + `,"is_correct":false}}`
    )
    + `],"visiting":1}`
  expect tab.stored(:local, "family") == expected
  stamp = tab.stored(:local, "backup.stamp") else panic("the backup's stamp is noted")
  expect tab.stored_file("backup")?.text() == "\{\"stamp\":{stamp},\"family\":{expected}}"
}

test "a save that's cut short opens as a new game, and its text is kept" {
  cut_short = `{"seed":12,"answers":[`
  player = Player()
  tab = player.tab
  tab.store(:local, "family", cut_short)
  tab.reload()
  expect player.heading() == "How fast can your mind turn a burrow?"
  expect tab.is_disabled("Pause") and tab.is_disabled("New family")
  tab.click("Start")
  wait(1s)
  expect tab.is_enabled("Pause") and tab.is_disabled("New family")
  tab.click("Same")
  expect tab.is_disabled("Pause") and tab.is_enabled("New family")
  expect tab.stored(:local, "family.unread") == cut_short
}

test "the game can be played when its save is damaged, or there's no room to save" {
  player = Player()
  if each(true, false) {
    player.tab.store(:local, "family", `{"seed": 1, "answers": [{"degrees": 999}]}`)
  } else {
    player.tab.set_storage_full(true)
  }

  player.tab.click("Start")
  wait(1s)
  player.tab.click("Same")
  player.tab.click("Next")
  wait(1s)
  player.tab.click("Same")
  player.tab.click("Next")
  player.tab.press("escape")
  expect player.heading() == "Paused" and player.tab.count(css(".graph :is(circle, .miss)")) == 2
}

fn Player.local_storage(self) -> Map<Text, Text?> {
  Map.of(@tab.stored_keys(:local), key => (key, @tab.stored(:local, key)))
}

// A browser that's killed reopens with its files, and with local storage as it was some time ago.
fn Player.reopened_with(self, on_disk: Map<Text, Text?>) -> Player {
  @tab.close()
  tab = open_blank_tab()
  for key in tab.stored_keys(:local) { tab.store(:local, key, none) }
  for key, text in on_disk { tab.store(:local, key, text) }
  tab.visit("/")
  tab.set_frame_rate(10)
  Player { tab }
}

type Change = go_back | answer | leave | deal | answer_in_another_tab | start_over

fn Player.make(self, change: Change) {
  match change {
    :go_back => {
      @tab.click("More with 5 rooms")
      @tab.press("escape")
    }
    :answer => @answer(:same)
    :leave => @tab.click("Leave")
    :deal => @call_pair()
    :answer_in_another_tab => {
      other = Player { tab: open_tab("/") }
      other.answer(:mirror)
      other.tab.close()
    }
    :start_over => {
      @tab.click("New family")
      @tab.click("Forget and start over")
    }
  }
}

type Loss = nothing | the_last_change | every_change | all_of_it

test "each kind of change outlasts a killed browser, however much local storage has lost" {
  set_time_limit(120s)
  loss = each(Loss.all)
  var player = Player(answers: round_a())
  at_first = player.local_storage()
  for change in Change.all {
    (before, stored_before) = (player.saved(), player.local_storage())
    player.make(change)
    wait(2s)
    (after, rows) = (player.saved(), player.rows())
    expect after != before
    player = player.reopened_with(match loss {
      :nothing => player.local_storage()
      :the_last_change => stored_before
      :every_change => at_first
      :all_of_it => Map()
    })

    expect player.saved() == after and player.rows() == rows
  }
}

test "a save that has moved on isn't put back, whether its backup is behind or can't be read" {
  player = Player(answers: round_a())
  player.answer(:same)
  wait(2s)
  if each(true, false) { player.tab.store_file(file_key, "\{\"stamp\":") }

  // A tab that still runs an older page makes no backup.
  newer = family_with(each(round_a() + round_a(), []), seed: 7)
  player.tab.store(:local, "family", json.encode(newer), is_heard: false)
  player.tab.reload()
  expect player.saved() == newer
    and player.tab.count(css(".graph circle")) == newer.first_round_answers.size
}

test "an answer outlasts a killed browser whose clock has been set back" {
  player = Player(answers: round_a())
  player.tab.store(:local, note_key, "4000000000000")
  stored_before = player.local_storage()
  player.answer(:same)
  wait(2s)
  expect player.reopened_with(stored_before).saved().first_round_answers.size == 9
}

const unsaved = "Your changes couldn't be saved on this device."

// Whatever has words or a picture, or floats, apart from the stage and the prompt's own buttons.
const other_parts = ":is(h1, h2, p, li, svg, button, [role=alert], [popover], #notices)"
  + ":not(.stage *, .prompt button, .prompt button *)"

fn expect_uncovered(tab: BrowserTab, parts: [Text]) {
  others = tab.bounding_boxes(css(other_parts))
  for part in parts {
    box = tab.bounding_box(part)
    expect others.filter(other => other.overlaps(box)) == []
  }
}

test "a failed save is told of at the verdict, and its notice covers no cast or button" {
  set_time_limit(120s)
  (width, height) = each((320, 256), (667, 331), (1280, 600))
  tab = Player().tab
  tab.resize(width, height)
  tab.set_storage_full(true)
  tab.click("Start")
  for _ in 0..2 {
    wait(1s)
    expect_uncovered(tab, [css("#casts"), "Same", "Mirror"])
    tab.click("Same")
    expect tab.has_text(role(:alert), unsaved)
    expect is_in_window(tab.bounding_box(role(:alert)), width, height)
    expect_uncovered(tab, [css("#casts"), "Next"])
    tab.click("Next")
  }
}

const question_parts: List<Text> = [css("#casts"), "Same", "Mirror"]

fn expect_told(tab: BrowserTab, width: Int, height: Int) {
  expect tab.texts(role(:alert)) == [unsaved]
  expect is_in_window(tab.bounding_box(role(:alert)), width, height)
  expect_nothing_cut_off(tab)
}

test "in any window, a question is laid out alike and uncovered, whenever saving starts to fail" {
  set_time_limit(120s)
  (width, height) =
    each((320, 256), (320, 640), (390, 800), (543, 320), (568, 320), (961, 580), (1366, 650))
  tab = Player(answers: steady_answers(41)).tab
  tab.resize(width, height)
  var layouts = List<List<BoundingBox>>()

  // Storage fills up during the first question, and has room again for the last.
  for is_full in [true, true, false] {
    tab.press("space")
    wait(1s)
    tab.set_storage_full(is_full)
    expect_uncovered(tab, question_parts)
    layouts.push(question_parts.map(part => tab.bounding_box(part)))
    tab.press("s")
    expect_uncovered(tab, [css("#casts"), "Next"])
    expect is_in_window(tab.bounding_box(css("#casts")), width, height)
    if is_full { expect_told(tab, width, height) } else { expect tab.count(role(:alert)) == 0 }
  }

  expect layouts[1] == layouts[0] and layouts[2] == layouts[0]
}

type Ending = answer_from_far_down | pause | leave

test "a failed save is told of without scrolling, however the clock was stopped" {
  set_time_limit(120s)
  (width, height) = each((320, 256), (667, 331))
  tab = Player(answers: steady_answers(48)).tab
  tab.resize(width, height)
  tab.set_storage_full(true)
  tab.click("More with 10 rooms")
  wait(1s)
  match each(Ending.all) {
    :answer_from_far_down => {
      tab.scroll_by(css("#casts"), 0.0, 2000.0)
      tab.press("s")
    }
    :pause => tab.press("escape")
    :leave => {
      tab.press("escape")
      tab.click("Leave")
    }
  }

  expect_told(tab, width, height)
  expect_uncovered(tab, [css("#casts"), css(".prompt button.primary")])
}
