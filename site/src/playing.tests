// Helpers for the tests that play the page.
import json
import test_tabs { BrowserTab, css, open_blank_tab, wait }

import ./family { Family }
import ./pair { Pair }
import ./speed { Answer, Milliseconds }

pub data Player { tab: BrowserTab }

// Answers from someone who needs a second to see and press, and turns 50 degrees a second.
pub fn steady_answers(count: Size) -> List<Answer> {
  List.filled_by(count, i => Answer {
    kind: :same,
    degrees: 20 + 20 * (i % 8),
    ms: 1400 + 400 * (i % 8),
    is_correct: true,
  })
}

// The same line of times, with a scatter that leaves it where it is. For eight answers, the slope's
// standard error is `ms` over the root of 12,600, which is 112.25.
pub fn scattered_answers(count: Size, ms: Int) -> List<Answer> {
  signs = [1, -1, -1, 1, 1, -1, -1, 1]
  List.filled_by(count, i => Answer {
    ..steady_answers(8)[i % 8],
    ms: 5000 + 400 * (i % 8) + ms * signs[i % 8],
  })
}

// Eight steady answers, of which just those at these angles are on matching pairs. The others are
// on mirror pairs, and all take as long.
pub fn mixed_answers(matching: [Int], mirror_ms: Milliseconds = 3000) -> List<Answer> {
  steady_answers(8).map(answer => if matching.has(answer.degrees) {
    answer
  } else {
    Answer { ..answer, kind: :mirror, ms: mirror_ms }
  })
}

// Every other pair is a mirror. A line through all eight would give 95 degrees a second.
pub fn round_a(mirror_ms: Milliseconds = 3000) -> List<Answer> {
  mixed_answers([20, 60, 100, 140], mirror_ms)
}

pub fn six_times(round: [Answer]) -> List<Answer> { List.filled_by(48, i => round[i % 8]) }

pub fn family_with(answers: List<Answer>, seed: u32 = 12) -> Family {
  json.try_decode<Family>("\{\"seed\": {seed}, \"answers\": {json.encode(answers)}}")
    else panic("these answers fit in a game")
}

pub fn Player.new(answers: [Answer] = []) -> Player {
  tab = open_blank_tab()
  tab.store(:local, "family", json.encode(family_with(answers)))
  tab.visit("/")
  tab.set_frame_rate(10)
  Player { tab }
}

pub fn Player.saved(self) -> Family {
  json.try_decode<Family>(@tab.stored(:local, "family") else "") else panic("no family is saved")
}

// Presses Space, and waits for the moment that the next pair appears. A copy of the saved family
// says which pair that is.
pub fn Player.call_pair(self) -> ignorable Pair {
  var badgers = @saved()
  @tab.press("space")
  wait(500ms)
  badgers.deal()?.pair else panic("the game has pairs left")
}

pub fn Player.heading(self) -> Text { @tab.texts(css(".prompt h2")).join("") }
