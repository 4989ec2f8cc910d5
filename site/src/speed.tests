import ./answer { Answer, Milliseconds }
import ./made_up { flat, mixed_answers, reading_of, round_a, scattered_answers, steady_answers }
import ./pair { Degrees }
import ./speed_range
import ./wording { headline }

fn speed_of(answers: [Answer]) -> Int? {
  :measured(found) = reading_of(answers) else return none
  degrees_per_second(found)
}

test "the speed leaves out the time that's the same at every angle" {
  expect speed_of(steady_answers(8)) == 50
  expect speed_of(steady_answers(8).reversed()) == 50
}

test "a wrong answer's time doesn't move the speed" (degrees: Degrees, ms: Milliseconds) {
  expect speed_of(steady_answers(8) + [Answer { kind: :same, degrees, ms, is_correct: false }])
    == 50
}

test "a mirror pair's time and angle don't move the speed or the line" (
  degrees: Degrees,
  ms: Milliseconds,
  is_correct: Bool,
) {
  var answers = round_a()
  answers[each(1, 3, 5, 7)] = Answer { kind: :mirror, degrees, ms, is_correct }
  expect speed_of(answers) == 50
  expect reading_of(answers) is :measured(found) and found.line.intercept == 1000.0
}

test "a lapse moves no speed or line, and is right or wrong in the test of chance" (
  degrees: Degrees,
  ms: Milliseconds,
) {
  others = round_a().map(answer => JudgedAnswer { answer, is_lapse: false })
  hit = JudgedAnswer {
    answer: Answer { kind: :same, degrees, ms, is_correct: true },
    is_lapse: true,
  }

  miss = JudgedAnswer { ..hit, answer: Answer { ..hit.answer, is_correct: false } }
  expect reading([others[..7] + [each(hit, miss)]]) == reading([others])
  expect reading([others[..6] + [miss, miss]]) is :near_chance
  expect reading([others[..4] + [hit, hit, hit, hit]]) is :too_few_matches
}

test "a speed needs three correct matching pairs, once there are enough answers to beat chance" {
  var answers = mixed_answers([20, 60, 140])
  expect speed_of(answers) == 50
  answers[2].is_correct = false
  expect reading_of(answers) is :too_few_matches
  expect reading_of(answers[..7]) is :too_few
  answers[1].is_correct = false
  expect reading_of(answers) is :near_chance
  expect reading_of(mixed_answers([])) is :too_few_matches
}

test "three matching pairs at one angle are enough answers, but have no slope" {
  expect reading_of(mixed_answers([20, 60, 140]).map(it => Answer { ..it, degrees: 60 }))
    is :no_rise
}

test "there's no speed before eight answers" {
  expect reading_of(steady_answers(8)[..each(0..8)]) is :too_few
}

test "seven right of eight earns a speed, and six doesn't" {
  var answers = steady_answers(8)
  answers[2].is_correct = false
  expect speed_of(answers) == 50
  answers[5].is_correct = false
  expect reading_of(answers) is :near_chance
}

test "times that are flat, falling, scattered or all at one angle give no speed" {
  steady = steady_answers(8)
  expect reading_of(flat(steady, 2001)) is :no_rise
  expect reading_of(steady.map(it => Answer { ..it, ms: 9000 - it.ms })) is :no_rise
  expect reading_of(steady.map(it => Answer { ..it, ms: 9000 - it.degrees % 40 * 300 })) is :no_rise
  expect reading_of(steady.map(it => Answer { ..it, degrees: 60 })) is :no_rise
}

test "a speed is never negative or endless" (times: [Milliseconds; 8]) {
  answers = List.filled_by(8, i => Answer { ..steady_answers(8)[i], ms: times[i] })
  if speed_of(answers) is some(found) { expect 0 < found < Int.max_value() }
}

test "a whole game earns a speed with 34 right, which is just over 70%, and not with 33" {
  right = each(0..=48)
  answers = List.filled_by(48, i => Answer { ..steady_answers(8)[i % 8], is_correct: i < right })
  if right >= 34 {
    expect speed_of(answers) == 50
  } else {
    expect reading_of(answers) is :near_chance
  }
}

test "there's a speed while the slope is over one standard error, and it's rough under three" {
  expect reading_of(scattered_answers(8, 748)) is :measured(firm) and not is_rough(firm)
  expect reading_of(scattered_answers(8, 749)) is :measured(rough) and is_rough(rough)
  expect speed_of(scattered_answers(8, 2244)) == 50
  expect reading_of(scattered_answers(8, 2245)) is :no_rise
}

test "a slope that just equals its standard error gives no speed, however it rounds" {
  // One slow answer that's a standard deviation above the mean angle makes an exact tie.
  slow_ms = 2000 + 100 * each(1..=20)
  answers = steady_answers(8).map(it => Answer {
    ..it,
    ms: if it.degrees == 120 { slow_ms } else { 2000 },
    is_correct: it.degrees < 160,
  })

  expect reading_of(answers) is :no_rise
}

test "the speed is rounded to the nearest degree a second" {
  (ms_a_degree, rounded) = each((3, 333), (6, 167), (16, 63), (250, 4))
  expect speed_of(steady_answers(8).map(it => Answer { ..it, ms: ms_a_degree * it.degrees }))
    == rounded
}

test "the slowest and widest answers that a game can hold still get their speed" {
  extremes = List.filled_by(each(48, 192), i => Answer {
    kind: :same,
    degrees: i % 2 * 180,
    ms: i % 2 * 45_000,
    is_correct: true,
  })

  expect reading_of(extremes) is :measured(found)
    and degrees_per_second(found) == 4
    and not is_rough(found)
    and speed_range.of(found).describe() == "4 to 4°/s"
}

test "six full homes of the slowest and widest answers get a speed, and a range, however they scatter" {
  // In each home, this many answers at either angle take the other angle's time.
  (swapped, expected) = each((0, "4°/s, 4 to 4°/s"), (7, "Roughly 32°/s, 20 to 77°/s"))
  home = List.filled_by(32, i => Answer {
    kind: :same,
    degrees: i % 2 * 180,
    ms: (if i < 2 * swapped { i + 1 } else { i }) % 2 * 45_000,
    is_correct: true,
  })

  whole = reading(List.filled(6, lapse.judge(home)))
  expect whole is :measured(found)
    and "{headline(whole)}, {speed_range.of(found).describe()}" == expected
}
