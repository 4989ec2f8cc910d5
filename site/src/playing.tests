// Helpers for the tests that play the page.
import json
import test_tabs { BrowserTab, css, open_blank_tab, wait }

import ./burrow { Generation }
import ./family { Family, LaterAnswer }
import ./lapse
import ./pair { Kind, Pair }
import ./speed { Answer, Milliseconds, Reading }

pub data Player { tab: BrowserTab }

// Answers from someone who needs a second to see and press, and turns 50 degrees a second.
pub fn steady_answers(count: Size) -> List<Answer> {
  List.filled_by(count, i => Answer {
    kind: :same,
    degrees: 20 + 20 * (i % 8),
    ms: 1400 + 400 * (i % 8),
    is_correct: true,
  })
}

// The same line of times, with a scatter that leaves it where it is. For eight answers, the slope's
// standard error is `ms` over the root of 12,600, which is 112.25.
pub fn scattered_answers(count: Size, ms: Int) -> List<Answer> {
  signs = [1, -1, -1, 1, 1, -1, -1, 1]
  List.filled_by(count, i => Answer {
    ..steady_answers(8)[i % 8],
    ms: 5000 + 400 * (i % 8) + ms * signs[i % 8],
  })
}

// Eight steady answers, of which just those at these angles are on matching pairs. The others are
// on mirror pairs, and all take as long.
pub fn mixed_answers(matching: [Int], mirror_ms: Milliseconds = 3000) -> List<Answer> {
  steady_answers(8).map(answer => if matching.has(answer.degrees) {
    answer
  } else {
    Answer { ..answer, kind: :mirror, ms: mirror_ms }
  })
}

// Every other pair is a mirror. A line through all eight would give 95 degrees a second.
pub fn round_a(mirror_ms: Milliseconds = 3000) -> List<Answer> {
  mixed_answers([20, 60, 100, 140], mirror_ms)
}

// Its matching pairs are at the angles where round A has mirrors, and go at 40 degrees a second.
pub fn round_b() -> List<Answer> {
  mixed_answers([40, 80, 120, 160])
    .map(it => if it.kind == :same { Answer { ..it, ms: 1000 + 25 * it.degrees } } else { it })
}

pub fn missing_mirrors(count: Int, take round: List<Answer>) -> List<Answer> {
  for _ in 0..count {
    at = round.find_where(it => it.is_correct and it.kind == :mirror) else panic("it has enough")
    round[at].is_correct = false
  }

  round
}

// The same answers, except that the one at this angle took this long.
pub fn retimed(round: [Answer], degrees: Int, ms: Milliseconds) -> List<Answer> {
  round.map(it => if it.degrees == degrees { Answer { ..it, ms } } else { it })
}

// The reading from these answers, if they were all given in one home.
pub fn reading_of(answers: [Answer]) -> Reading { speed.reading([lapse.judge(answers)]) }

// A slow model of which of a home's answers are lapses. It finds the median without sorting, by
// dropping the quickest and the slowest time until just one or two are left.
pub fn lapses_by_hand(home: [Answer]) -> List<Bool> {
  var times = home.filter(it => it.is_correct and it.kind != :mirror).map(it => Int(it.ms))
  if times.is_empty() { return home.map(_ => false) }
  while times.size > 2 {
    for extreme in [times.min(), times.max()] {
      _ = times.remove(times.find_where(it => it == extreme) else panic("it came from the list"))
    }
  }

  usual = F64(times.sum()) / F64(times.size)
  home.map(it => it.ms > 10_000 and F64(it.ms) > 3.0 * usual)
}

// The page wrote this before it kept kinds.
pub const round_a_without_kinds = `{"seed":12,"answers":[`
  + `{"degrees":20,"ms":1400,"is_correct":true},{"degrees":40,"ms":3000,"is_correct":true},`
  + `{"degrees":60,"ms":2200,"is_correct":true},{"degrees":80,"ms":3000,"is_correct":true},`
  + `{"degrees":100,"ms":3000,"is_correct":true},{"degrees":120,"ms":3000,"is_correct":true},`
  + `{"degrees":140,"ms":3800,"is_correct":true},{"degrees":160,"ms":3000,"is_correct":true}`
  + `],"pairs_dealt":8}`

pub fn back_in(generation: Generation, answers: [Answer]) -> List<LaterAnswer> {
  answers.map(answer => LaterAnswer { generation, answer })
}

pub fn six_times(round: [Answer]) -> List<Answer> { List.filled_by(48, i => round[i % 8]) }

pub fn family_with(answers: List<Answer>, later: List<LaterAnswer> = [], seed: u32 = 12) -> Family {
  lists = "\"answers\": {json.encode(answers)}, \"later\": {json.encode(later)}"
  json.try_decode<Family>("\{\"seed\": {seed}, {lists}}") else panic("these answers fit in a game")
}

pub fn Player.new(answers: [Answer] = [], later: [LaterAnswer] = [], seed: u32 = 12) -> Player {
  tab = open_blank_tab()
  tab.store(:local, "family", json.encode(family_with(answers, later, seed)))
  tab.visit("/")
  tab.set_frame_rate(10)
  Player { tab }
}

pub fn Player.saved(self) -> Family {
  json.try_decode<Family>(@tab.stored(:local, "family") else "") else panic("no family is saved")
}

// Presses Space, and waits for the moment that the next pair appears. A copy of the saved family
// says which pair that is.
pub fn Player.call_pair(self) -> ignorable Pair {
  var badgers = @saved()
  @tab.press("space")
  wait(500ms)
  badgers.deal()?.pair else panic("the game has pairs left")
}

// Puts pairs away until one is of this kind, and answers that one.
pub fn Player.answer(self, kind: Kind, is_correct: Bool = true, ms: Int = 1000) {
  var dealt = @call_pair()
  while dealt.kind != kind {
    @tab.press("escape")
    dealt = @call_pair()
  }

  expect @tab.name_of(css("#casts"))
    == "Two casts of {dealt.left.burrow.rooms.size} rooms, side by side"
  wait(1ms * ms)
  @tab.press(if (kind == :same) == is_correct { "s" } else { "m" })
}

// Only a matching pair is sure to be dealt at the angle that's due.
pub fn Player.angle_due(self) -> Int {
  var badgers = @saved()
  loop {
    dealt = badgers.deal()?.pair else panic("the game has pairs left")
    if dealt.kind == :same { return dealt.degrees() }
  }
}

// Gives these answers, each when its angle comes up, and stays on the last one's verdict.
pub fn Player.play(self, answers: [Answer]) {
  for _ in answers {
    angle = @angle_due()
    due = answers.first_where(it => it.degrees == angle) else panic("{angle}° wasn't expected")
    @answer(due.kind else panic("a new answer has a kind"), due.is_correct, due.ms)
  }
}

// Goes back to a home, gives these answers, and goes on from the last verdict.
pub fn Player.visit(self, rooms: Int, answers: [Answer]) {
  @tab.click("More with {rooms} rooms")
  @play(answers)
  @tab.click("Next")
}

pub fn Player.rows(self) -> List<Text> { @tab.texts(css("tbody tr")) }

// What each dot in the chart of speeds says.
pub fn Player.dots(self) -> List<Text> {
  count = @tab.count(css(".speed-chart .dot"))
  expect @tab.count(css(".speed-chart .bar")) == count
  List.filled_by(count, i => @tab.name_of(css(".speed-chart g:nth-of-type({i + 2}) .target")))
}

pub fn Player.is_dashed(self, rooms: Int) -> Bool {
  expect @tab.count(css(".speed-chart .generation-{rooms - 4} .bar")) == 1
  @tab.count(css(".speed-chart .generation-{rooms - 4}.rough")) == 1
}

pub fn Player.heading(self) -> Text { @tab.texts(css(".prompt h2")).join("") }
