// Lemmas for the claims in speed.stet.
part of speed

proof fn a_right_answer_with_no_kind_is_fitted_or_a_lapse(answers: [JudgedAnswer]) {
  claim if answers.all(it => it.answer.kind is none) {
    answers.count(it => it.answer.is_correct)
      == answers.count(it => it.is_fitted())
        + answers.count(it => it.answer.is_correct and it.is_lapse)
  }

  if answers.size > 0 {
    a_right_answer_with_no_kind_is_fitted_or_a_lapse(answers[..answers.size - 1])
  }
}

proof fn is_read_from_its_fit(answers: [JudgedAnswer]) {
  spec points = answers.filter(it => it.is_fitted()).map(point_of)
  claim (reading(answers) is :too_few) == (answers.size < 8)
  claim (reading(answers) is :near_chance)
    == (answers.size >= 8 and could_be_guessing(correct_count(answers), answers.size))
  claim (reading(answers) is :too_few_matches)
    == (reading(answers) is not :too_few | :near_chance and points.size < 3)
  claim if reading(answers) is :no_rise | :measured(_) { trend.fit(points) returns _ }
  claim if reading(answers) is :measured(found) {
    identical(trend.fit(points), some(found)) and found.xy > 0 and trend.lead_over(1, points) > 0
  }

  claim if reading(answers) is :no_rise {
    not (trend.fit(points) is some(found) and found.xy > 0 and trend.lead_over(1, points) > 0)
  }
}
