// Made-up answers, and the games that hold them, for any test to use.
import json

import ./answer { Answer, Milliseconds }
import ./burrow { Generation }
import ./family { Family, LaterAnswer }
import ./lapse
import ./speed { Reading }

// Answers from someone who needs a second to see and press, and turns 50 degrees a second.
pub fn steady_answers(count: Size) -> List<Answer> {
  List.filled_by(count, i => Answer {
    kind: :same,
    degrees: 20 + 20 * (i % 8),
    ms: 1400 + 400 * (i % 8),
    is_correct: true,
  })
}

// The same line of times, with a scatter that leaves it where it is. For eight answers, the slope's
// standard error is `ms` over the root of 12,600, which is 112.25.
pub fn scattered_answers(count: Size, ms: Int) -> List<Answer> {
  signs = [1, -1, -1, 1, 1, -1, -1, 1]
  List.filled_by(count, i => Answer {
    ..steady_answers(8)[i % 8],
    ms: 5000 + 400 * (i % 8) + ms * signs[i % 8],
  })
}

// Eight steady answers, of which just those at these angles are on matching pairs. The others are
// on mirror pairs, and all take as long.
pub fn mixed_answers(matching: [Int], mirror_ms: Milliseconds = 3000) -> List<Answer> {
  steady_answers(8).map(answer => if matching.has(answer.degrees) {
    answer
  } else {
    Answer { ..answer, kind: :mirror, ms: mirror_ms }
  })
}

// Every other pair is a mirror. A line through all eight would give 95 degrees a second.
pub fn round_a(mirror_ms: Milliseconds = 3000) -> List<Answer> {
  mixed_answers([20, 60, 100, 140], mirror_ms)
}

// Its matching pairs are at the angles where round A has mirrors, and go at 40 degrees a second.
pub fn round_b() -> List<Answer> {
  retimed_matches(mixed_answers([40, 80, 120, 160]), degrees => 1000 + 25 * degrees)
}

pub fn missing_mirrors(count: Int, take round: List<Answer>) -> List<Answer> {
  for _ in 0..count {
    at = round.find_where(it => it.is_correct and it.kind == :mirror) else panic("it has enough")
    round[at].is_correct = false
  }

  round
}

// The same answers, except that the one at this angle took this long.
pub fn retimed(round: [Answer], degrees: Int, ms: Milliseconds) -> List<Answer> {
  round.map(it => if it.degrees == degrees { Answer { ..it, ms } } else { it })
}

// The same answers, except that each matching pair took as long as its angle gives.
pub fn retimed_matches(round: [Answer], ms_at: fn(Int) -> Int) -> List<Answer> {
  round.map(it => if it.kind == :same { Answer { ..it, ms: ms_at(it.degrees) } } else { it })
}

// The same answers, except that they all took as long.
pub fn flat(answers: [Answer], ms: Milliseconds = 3000) -> List<Answer> {
  answers.map(it => Answer { ..it, ms })
}

// The reading from these answers, if they were all given in one home.
pub fn reading_of(answers: [Answer]) -> Reading { speed.reading([lapse.judge(answers)]) }

// The page wrote this before it kept kinds.
pub const round_a_without_kinds = `{"seed":12,"answers":[`
  + `{"degrees":20,"ms":1400,"is_correct":true},{"degrees":40,"ms":3000,"is_correct":true},`
  + `{"degrees":60,"ms":2200,"is_correct":true},{"degrees":80,"ms":3000,"is_correct":true},`
  + `{"degrees":100,"ms":3000,"is_correct":true},{"degrees":120,"ms":3000,"is_correct":true},`
  + `{"degrees":140,"ms":3800,"is_correct":true},{"degrees":160,"ms":3000,"is_correct":true}`
  + `],"pairs_dealt":8}`

pub fn back_in(generation: Generation, answers: [Answer]) -> List<LaterAnswer> {
  answers.map(answer => LaterAnswer { generation, answer })
}

pub fn six_times(round: [Answer]) -> List<Answer> { List.filled_by(48, i => round[i % 8]) }

// A finished game that's all round A, except in one home.
pub fn game_with(rooms: Int, round: [Answer]) -> List<Answer> {
  List.filled_by(48, i => if 5 + i / 8 == rooms { round[i % 8] } else { round_a()[i % 8] })
}

pub fn family_with(answers: List<Answer>, later: List<LaterAnswer> = [], seed: u32 = 12) -> Family {
  lists = "\"answers\": {json.encode(answers)}, \"later\": {json.encode(later)}"
  json.try_decode<Family>("\{\"seed\": {seed}, {lists}}") else panic("these answers fit in a game")
}
