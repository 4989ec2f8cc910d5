// Helpers for the tests that play the page.
import json
import test_tabs { BrowserTab, css, open_blank_tab, wait }

import ./answer { Answer }
import ./family { Family, LaterAnswer }
import ./made_up { family_with }
import ./pair { Kind, Pair }

pub const question_heading = "Same burrow, or mirror image?"

pub data Player { tab: BrowserTab }

pub fn Player.new(answers: [Answer] = [], later: [LaterAnswer] = [], seed: u32 = 12) -> Player {
  tab = open_blank_tab()
  tab.store(:local, "family", json.encode(family_with(answers, later, seed)))
  tab.visit("/")
  tab.set_frame_rate(10)
  Player { tab }
}

pub fn Player.saved(self) -> Family {
  json.try_decode<Family>(@tab.stored(:local, "family") else "") else panic("no family is saved")
}

// Presses Space, and waits for the moment that the next pair appears. A copy of the saved family
// says which pair that is.
pub fn Player.call_pair(self) -> ignorable Pair {
  var badgers = @saved()
  @tab.press("space")
  wait(500ms)
  badgers.deal()?.pair else panic("the game has pairs left")
}

// Puts pairs away until one is of this kind, and answers that one.
pub fn Player.answer(self, kind: Kind, is_correct: Bool = true, ms: Int = 1000) -> ignorable Pair {
  var dealt = @call_pair()
  while dealt.kind != kind {
    @tab.press("escape")
    dealt = @call_pair()
  }

  expect @tab.name_of(css("#casts"))
    == "Two casts of {dealt.left.burrow.rooms.size} rooms, side by side"
  wait(1ms * ms)
  @tab.press(if (kind == :same) == is_correct { "s" } else { "m" })
  dealt
}

// Only a matching pair is sure to be dealt at the angle that's due.
pub fn Player.angle_due(self) -> Int {
  var badgers = @saved()
  loop {
    dealt = badgers.deal()?.pair else panic("the game has pairs left")
    if dealt.kind == :same { return dealt.degrees() }
  }
}

// Gives these answers, each when its angle comes up, and stays on the last one's verdict.
pub fn Player.play(self, answers: [Answer]) {
  for _ in answers {
    angle = @angle_due()
    due = answers.first_where(it => it.degrees == angle) else panic("{angle}° wasn't expected")
    @answer(due.kind else panic("a new answer has a kind"), due.is_correct, due.ms)
  }
}

// Goes back to a home, gives these answers, and goes on from the last verdict.
pub fn Player.visit(self, rooms: Int, answers: [Answer]) {
  @tab.click("More with {rooms} rooms")
  @play(answers)
  @tab.click("Next")
}

// The notebook's headline, such as "Roughly 50°/s" or "Near chance".
pub fn Player.speed(self) -> Text { @text_of(".speed") }

// The sentences under that headline.
pub fn Player.reason(self) -> Text { @text_of(".reason") }

// The range that the reason ends with, if it has one.
pub fn Player.range(self) -> Text? {
  @reason().cut_text(" One standard error either way gives ").1.map(it => "{it}")
}

pub fn Player.rows(self) -> List<Text> { @tab.texts(css("tbody tr")) }

// The graph puts 0° at x = 36 with 1.7 to a degree, and 0 s at y = 210 with the top at y = 10.
pub fn Player.coordinates(self, selector: Str, names: Str) -> List<Int?> {
  names.words()
    .list()
    .map(name => (try (try @tab.attribute(css(selector), name)).to_float()).round().to_int())
}

pub fn Player.axis_end(self) -> Text? { @tab.texts(css(".graph .time")).last() }

// What each triangle's tooltip says.
pub fn Player.triangles(self) -> List<Text> {
  List.filled_by(
    @tab.count(css(".graph .lapse")),
    i => @tab.name_of(css(".graph :nth-child({i + 1} of .lapse)")),
  )
}

// What each dot in the chart of speeds says.
pub fn Player.dots(self) -> List<Text> {
  count = @tab.count(css(".speed-chart .dot"))
  expect @tab.count(css(".speed-chart .bar")) == count
  List.filled_by(count, i => @tab.name_of(css(".speed-chart g:nth-of-type({i + 2}) .target")))
}

pub fn Player.is_dashed(self, rooms: Int) -> Bool {
  expect @tab.count(css(".speed-chart .generation-{rooms - 4} .bar")) == 1
  @tab.count(css(".speed-chart .generation-{rooms - 4}.rough")) == 1
}

pub fn Player.heading(self) -> Text { @text_of(".prompt h2") }

fn Player.text_of(self, selector: Str) -> Text {
  [text] = @tab.texts(css(selector)) else panic("just one element should match {selector}")
  text
}
