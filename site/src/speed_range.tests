import ./answer { Answer, longest_answer_ms }
import ./lapse
import ./made_up { reading_of, round_a, scattered_answers, steady_answers }
import ./pair { Degrees }
import ./speed

fn range_of(answers: [Answer]) -> Text {
  :measured(found) = reading_of(answers) else panic("these answers have a speed")
  of(found).describe()
}

test "a range is the speeds at one standard error either side of the slope" {
  // The slope is 20 ms a degree, and its error is 8.909. 1000 / 28.909 is 34.6.
  expect range_of(scattered_answers(8, 1000)) == "35 to 90°/s"
  expect range_of(round_a()) == "50 to 50°/s"

  // An error of 19.991 leaves a slope of 0.0088591.
  expect range_of(scattered_answers(8, 2244)) == "25 to 112,878°/s"
}

test "with no scatter, both ends are the speed, even where it's halfway between two numbers" {
  (ms_a_degree, expected) = each((16, "63 to 63°/s"), (80, "13 to 13°/s"), (1, "1,000 to 1,000°/s"))
  expect range_of(steady_answers(8).map(it => Answer { ..it, ms: ms_a_degree * it.degrees }))
    == expected
}

test "a high end that's too large for an Int is still exact" {
  // The slope's square is just 1 more than its error's. The ends were worked out to 80 digits.
  xy = 10_000_000_000
  line = trend.Line { intercept: 0.0, slope: 0.5 }
  expect of(Trend { line, count: 5, freedom: 3, xx: 2 * xy - 1, xy, yy: 2 * xy + 1 }).describe()
    == "1,000 to 1,199,999,999,939,999,999,999,000°/s"
}

type Point { degrees: Degrees, scatter: u8 }

test "a range holds its speed, and agrees with the error that the line leaves over" (
  drawn: List<Point>,
  rise: u8,
) {
  answers = steady_answers(8).map(it => Answer { ..it, ms: rise * it.degrees })
    + drawn.map(it => Answer {
      kind: :same,
      degrees: it.degrees,
      ms: min(rise * it.degrees + 20 * Int(it.scatter), longest_answer_ms),
      is_correct: true,
    })

  :measured(found) = reading_of(answers) else return
  fitted = lapse.judge(answers).filter(it => not it.is_lapse).map(it => it.answer)
  mean = F64(fitted.sum(it => Int(it.degrees))) / F64(fitted.size)
  var squares = 0.0, width = 0.0
  for answer in fitted {
    squares += (F64(answer.ms) - found.line.at(F64(answer.degrees))).powi(2)
    width += (F64(answer.degrees) - mean).powi(2)
  }

  error = (squares / F64(fitted.size - 2) / width).sqrt()
  range = of(found)
  expect range.low <= speed.degrees_per_second(found) <= range.high
  expect F64(range.low).is_near(1000.0 / (found.line.slope + error), 0.5001)
  expect F64(range.high).is_near(1000.0 / (found.line.slope - error), 0.5001)
}
