// Puts a reading into words: as a headline, as the reason under it, and as a game's last sentence.
import ./burrow { Generation }
import ./family { Family }
import ./lapse { JudgedAnswer }
import ./results
import ./speed { Reading }
import ./speed_range
import ./trend { Trend }

const what_a_speed_needs = "a speed needs three matching pairs answered correctly"

pub fn score(answers: [JudgedAnswer]) -> Text { "{speed.correct_count(answers)} of {answers.size}" }

pub fn headline(reading: Reading) -> Text {
  match reading {
    :too_few => "Not yet"
    :near_chance => "Near chance"
    :too_few_matches => "Too few matches"
    :no_rise => "No clear slope"
    :measured(found) => "{hedged_speed(found, "Roughly")}°/s"
  }
}

pub fn game_reason(badgers: Family) -> Text {
  reason(results.reading(badgers), results.all_judged(badgers))
}

pub fn home_reason(badgers: Family, generation: Generation) -> Text {
  if results.reading(badgers) is :near_chance {
    "With {score(results.all_judged(badgers))} right in the whole game, there's no speed to report for any home."
      + lapse_note(results.judged_in(badgers, generation))
  } else {
    reason(results.reading_in(badgers, generation), results.judged_in(badgers, generation))
  }
}

fn reason(reading: Reading, answers: [JudgedAnswer]) -> Text {
  aside = lapse_note(answers)
  match reading {
    :too_few => {
      missing = (speed.fewest_answers - answers.size).with_noun("more answer", "more answers")
      "Wider turns take longer, and the slope gives your speed. The first reading needs {missing}.{aside}"
    }
    :near_chance =>
      "With {score(answers)} right, you could be guessing, so there's no speed to report.{aside}"
    :too_few_matches => "You have {score(answers)} right, but {what_a_speed_needs}.{aside}"
    :no_rise =>
      "You have {score(answers)} right, but the wider turns haven't clearly taken longer.{aside}"
    :measured(found) =>
      "Each degree adds {found.line.slope.to_fixed(1)} ms, going by {found.count} matching pairs. "
        + "You have {score(answers)} right.{aside} "
        + "One standard error either way gives {speed_range.of(found).describe()}."
  }
}

pub fn closing_sentence(badgers: Family) -> Text {
  right = "{score(results.all_judged(badgers))} right"
  match results.reading(badgers) {
    :measured(found) =>
      "{right}, turning burrows at {hedged_speed(found, "roughly")} degrees a second."
    :near_chance => "{right}, which is too near chance to give a speed."
    :too_few_matches => "{right}, but {what_a_speed_needs}."
    :no_rise | :too_few => "{right}, but with no clear slope to give a speed."
  }
}

// The speed's number, with `hedge` before it if it's rough.
fn hedged_speed(found: Trend, hedge: Str) -> Text {
  number = speed.degrees_per_second(found).with_commas()
  if speed.is_rough(found) { "{hedge} {number}" } else { number }
}

// This follows another sentence, so it brings its own space.
fn lapse_note(answers: [JudgedAnswer]) -> Text {
  count = answers.count(it => it.is_lapse)
  if count == 0 { "" } else { " {count.with_noun("lapse is", "lapses are")} set aside." }
}
