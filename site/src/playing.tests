// Helpers for the tests that play the page.
import json
import test_tabs { BrowserTab, css, open_blank_tab, wait }

import ./family { Family }
import ./pair { Pair }
import ./speed { Answer }

pub data Player { tab: BrowserTab }

// Answers from someone who needs a second to see and press, and turns 50 degrees a second.
pub fn steady_answers(count: Size) -> List<Answer> {
  List.filled_by(count, i => Answer {
    degrees: 20 + 20 * (i % 8),
    ms: 1400 + 400 * (i % 8),
    is_correct: true,
  })
}

pub fn Player.new(answers: [Answer] = []) -> Player {
  var badgers = Family(12)
  for answer in answers { badgers.record(answer) }
  tab = open_blank_tab()
  tab.store(:local, "family", json.encode(badgers))
  tab.visit("/")
  tab.set_frame_rate(10)
  Player { tab }
}

pub fn Player.saved(self) -> Family {
  json.try_decode<Family>(@tab.stored(:local, "family") else "") else panic("no family is saved")
}

// Presses Space, and waits for the moment that the next pair appears. A copy of the saved family
// says which pair that is.
pub fn Player.call_pair(self) -> ignorable Pair {
  var badgers = @saved()
  @tab.press("space")
  wait(500ms)
  badgers.deal()
}

pub fn Player.heading(self) -> Text { @tab.texts(css(".prompt h2")).join("") }
