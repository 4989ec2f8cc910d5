// Works out a speed of mental rotation from a player's answers.
//
// Seeing and pressing take about as long at any angle, and the rest of an answer's time goes on
// turning. So the speed is the inverse of the slope of time against angle. No turn makes a mirror
// pair match, so its time is left out, and so is a lapse's.
import ./chance { could_be_guessing, is_near_chance }
import ./lapse { JudgedAnswer }
import ./trend { DataPoint, Trend }

part proofs/speed

pub const fewest_answers = 8
const fewest_matches = 3
const fewest_firm_matches = 7

// With `no_rise`, the times don't clearly grow with the angle, so there's no slope to invert.
pub type Reading = too_few | near_chance | too_few_matches | no_rise | measured(Trend)

pub fn correct_count(answers: [JudgedAnswer]) -> Int { answers.count(it => it.answer.is_correct) }

// Larger homes take longer at every angle, so each of `homes` gets a line of its own, and the speed
// comes from the slope that those lines share.
pub fn reading(homes: [List<JudgedAnswer>]) -> Reading {
  spec answers = homes.flat_map(home => home)
  spec right = answers.filter(it => it.answer.is_correct)
  spec matches = matches_among(answers)
  spec points = homes.map(fitted_points)
  claim (result is :too_few) == (answers.size < 8)
  claim (result is :near_chance)
    == (answers.size >= 8 and could_be_guessing(right.size, answers.size))

  // There's no speed for anyone under 70%, and nobody who gets seven in eight is called a guesser.
  claim if answers.size >= 8 and 10 * right.size < 7 * answers.size { result is :near_chance }
  claim if 8 * right.size >= 7 * answers.size { result is not :near_chance }

  // Only correct answers on matching pairs count toward the speed, lapses aside, and it takes
  // three.
  claim (result is :too_few_matches) == (result is not :too_few | :near_chance and matches.size < 3)
  claim if result is :measured(found) { identical(trend.fit(points), some(found)) }
  claim if result is :measured(found) { found.is_of(points) and found.xx > 0 and found.xy > 0 }

  // An older save has no kinds. Its speeds all have seven dots, less any that are lapses.
  claim if result is not :too_few | :near_chance and answers.all(it => it.answer.kind is none) {
    matches.size + answers.count(it => it.answer.is_correct and it.is_lapse) >= 7
  }

  // Everyone else gets a speed just when their slope is greater than its standard error.
  claim if result is not :too_few | :near_chance {
    (result is :measured(_))
      == (trend.can_be_fitted(points) and trend.xy(points) > 0 and trend.lead_over(1, points) > 0)
  }

  all = homes.flat_map(home => home)
  proof a_right_answer_with_no_kind_is_fitted_or_a_lapse(all)
  proof the_fitted_are_the_points(homes)
  if all.size < fewest_answers { return :too_few }
  if is_near_chance(correct_count(all), all.size) { return :near_chance }
  if all.count(it => it.is_fitted()) < fewest_matches { return :too_few_matches }
  found = trend.fit(homes.map(fitted_points)) else return :no_rise
  if found.xy > 0 and found.scaled_slope_squared() > found.scaled_error_squared() {
    :measured(found)
  } else {
    :no_rise
  }
}

spec fn matches_among(answers: [JudgedAnswer]) -> [JudgedAnswer] {
  answers.filter(
    it => it.answer.is_correct and it.answer.kind is none | some(:same) and not it.is_lapse
  )
}

fn fitted_points(home: [JudgedAnswer]) -> List<DataPoint> {
  claim result == matches_among(home).map(it => (Int(it.answer.degrees), Int(it.answer.ms)))

  home.filter(it => it.is_fitted()).map(point_of)
}

fn point_of(judged: JudgedAnswer) -> DataPoint { (judged.answer.degrees, judged.answer.ms) }

// The slope is xy / xx milliseconds a degree, and this is its inverse to the nearest whole number.
pub fn degrees_per_second(found: Trend) -> Int {
  require found.xx > 0 and found.xy > 0
  claim 2 * (result * found.xy - 1000 * found.xx).abs() <= found.xy

  (1000 * found.xx + found.xy / 2) / found.xy
}

// A speed is rough if its dots are few enough to line up by luck, or if its standard error is over
// a third of it.
pub fn is_rough(found: Trend) -> Bool {
  found.count < fewest_firm_matches
    or 9 * found.scaled_error_squared() > found.scaled_slope_squared()
}
