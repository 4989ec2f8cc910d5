// Works out a speed of mental rotation from a player's answers.
//
// Seeing and pressing take about as long at any angle, and the rest of an answer's time goes on
// turning. So the speed is the inverse of the slope of time against angle.
import json { Json }

import ./chance { could_be_guessing, is_near_chance }
import ./pair { Degrees }
import ./trend { Line, Trend }

pub const fewest_answers = 8
pub const longest_answer_ms = 45_000

pub type Milliseconds = Int where 0 <= it <= longest_answer_ms

pub data Answer { degrees: Degrees, ms: Milliseconds, is_correct: Bool }
pub Answer is Json

pub fn Answer.seconds(self) -> F64 { F64(@ms) / 1000.0 }

// With `no_rise`, the times don't clearly grow with the angle, so there's no slope to invert.
pub type Reading = too_few | near_chance | no_rise | measured(Trend)

pub fn correct_count(answers: [Answer]) -> Int { answers.count(answer => answer.is_correct) }

pub fn reading(answers: [Answer]) -> Reading {
  spec right = answers.filter(answer => answer.is_correct)
  claim (result is :too_few) == (answers.size < 8)
  claim (result is :near_chance)
    == (answers.size >= 8 and could_be_guessing(right.size, answers.size))

  // There's no speed for anyone under 70%, and nobody who gets seven in eight is called a guesser.
  claim if answers.size >= 8 and 10 * right.size < 7 * answers.size { result is :near_chance }
  claim if 8 * right.size >= 7 * answers.size { result is not :near_chance }

  // Only correct answers count toward the speed.
  claim if result is :measured(found) { identical(trend.fit(right.map(point_of)), some(found)) }

  if answers.size < fewest_answers { return :too_few }
  correct = answers.filter(answer => answer.is_correct)
  if is_near_chance(correct.size, answers.size) { return :near_chance }
  found = trend.fit(correct.map(point_of)) else return :no_rise
  if found.line.slope > found.slope_error { :measured(found) } else { :no_rise }
}

fn point_of(answer: Answer) -> (Int, Int) { (answer.degrees, answer.ms) }

pub fn degrees_per_second(line: Line) -> Int { (1000.0 / line.slope).round().to_int_clamped() }

// A speed is rough if its standard error is over a third of it.
pub fn is_rough(found: Trend) -> Bool { 3.0 * found.slope_error > found.line.slope }
