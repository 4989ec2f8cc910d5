import test_tabs { css, open_blank_tab, open_tab, wait }

import ./made_up { family_with, round_a }
import ./playing { Player }

with test_tabs

fn Player.local_storage(self) -> Map<Text, Text?> {
  Map.of(@tab.stored_keys(:local), key => (key, @tab.stored(:local, key)))
}

// A browser that's killed reopens with its files, and with local storage as it was some time ago.
fn Player.reopened_with(self, on_disk: Map<Text, Text?>) -> Player {
  @tab.close()
  tab = open_blank_tab()
  for key in tab.stored_keys(:local) { tab.store(:local, key, none) }
  for key, text in on_disk { tab.store(:local, key, text) }
  tab.visit("/")
  tab.set_frame_rate(10)
  Player { tab }
}

type Change = go_back | answer | leave | deal | answer_in_another_tab | start_over

fn Player.make(self, change: Change) {
  match change {
    :go_back => {
      @tab.click("More with 5 rooms")
      @tab.press("escape")
    }
    :answer => @answer(:same)
    :leave => @tab.click("Leave")
    :deal => @call_pair()
    :answer_in_another_tab => {
      other = Player { tab: open_tab("/") }
      other.answer(:mirror)
      other.tab.close()
    }
    :start_over => {
      @tab.click("New family")
      @tab.click("Forget and start over")
    }
  }
}

type Loss = nothing | the_last_change | every_change | all_of_it

test "each kind of change outlasts a killed browser, however much local storage has lost" {
  set_time_limit(120s)
  loss = each(Loss.all)
  var player = Player(answers: round_a())
  at_first = player.local_storage()
  for change in Change.all {
    (before, stored_before) = (player.saved(), player.local_storage())
    player.make(change)
    wait(2s)
    (after, rows) = (player.saved(), player.rows())
    expect after != before
    player = player.reopened_with(match loss {
      :nothing => player.local_storage()
      :the_last_change => stored_before
      :every_change => at_first
      :all_of_it => Map()
    })

    expect player.saved() == after and player.rows() == rows
  }
}

test "a save that has moved on isn't put back, whether its backup is behind or can't be read" {
  player = Player(answers: round_a())
  player.answer(:same)
  wait(2s)
  if each(true, false) { player.tab.store_file(file_key, "\{\"stamp\":") }

  // A tab that still runs an older page makes no backup.
  newer = family_with(each(round_a() + round_a(), []), seed: 7)
  player.tab.store(:local, "family", json.encode(newer), is_heard: false)
  player.tab.reload()
  expect player.saved() == newer
    and player.tab.count(css(".graph circle")) == newer.first_round_answers.size
}

test "an answer outlasts a killed browser whose clock has been set back" {
  player = Player(answers: round_a())
  player.tab.store(:local, note_key, "4000000000000")
  stored_before = player.local_storage()
  player.answer(:same)
  wait(2s)
  expect player.reopened_with(stored_before).saved().first_round_answers.size == 9
}
