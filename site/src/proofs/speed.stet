// Lemmas for the claims in speed.stet.
part of speed

proof fn a_right_answer_with_no_kind_is_fitted_or_a_lapse(answers: [JudgedAnswer]) {
  claim if answers.all(it => it.answer.kind is none) {
    answers.count(it => it.answer.is_correct)
      == answers.count(it => it.is_fitted())
        + answers.count(it => it.answer.is_correct and it.is_lapse)
  }

  if answers.size > 0 {
    a_right_answer_with_no_kind_is_fitted_or_a_lapse(answers[..answers.size - 1])
  }
}

proof fn the_fitted_are_the_points(homes: [List<JudgedAnswer>]) {
  require every home in homes { fitted_points(home) returns _ }
  claim homes.flat_map(home => home).count(it => it.is_fitted())
    == trend.count(homes.map(fitted_points))
  claim homes.flat_map(home => home).count(it => it.is_fitted())
    == matches_among(homes.flat_map(home => home)).size

  if homes.size > 0 { the_fitted_are_the_points(homes[..homes.size - 1]) }
}

proof fn is_read_from_its_fit(homes: [List<JudgedAnswer>]) {
  spec answers = homes.flat_map(home => home)
  spec points = homes.map(fitted_points)
  claim (reading(homes) is :too_few) == (answers.size < 8)
  claim (reading(homes) is :near_chance)
    == (answers.size >= 8
      and could_be_guessing(answers.count(it => it.answer.is_correct), answers.size))
  claim (reading(homes) is :too_few_matches)
    == (reading(homes) is not :too_few | :near_chance and answers.count(it => it.is_fitted()) < 3)
  claim if reading(homes) is :no_rise | :measured(_) { trend.fit(points) returns _ }
  claim if reading(homes) is :measured(found) {
    identical(trend.fit(points), some(found)) and found.xy > 0 and trend.lead_over(1, points) > 0
  }

  claim if reading(homes) is :no_rise {
    not (trend.fit(points) is some(found) and found.xy > 0 and trend.lead_over(1, points) > 0)
  }
}

spec fn score_alike(answers: [JudgedAnswer], others: [JudgedAnswer]) -> Bool {
  answers.size == others.size
    and answers.count(it => it.answer.is_correct) == others.count(it => it.answer.is_correct)
    and answers.count(it => it.is_fitted()) == others.count(it => it.is_fitted())
}

proof fn score_alike_in_all(homes: [List<JudgedAnswer>], others: [List<JudgedAnswer>]) {
  require homes.size == others.size and every i, home in homes { score_alike(home, others[i]) }
  claim score_alike(homes.flat_map(home => home), others.flat_map(home => home))

  if homes.size > 0 {
    score_alike_in_all(homes[..homes.size - 1], others[..others.size - 1])
  }
}

proof fn delayed_home(home: [JudgedAnswer], slower: [JudgedAnswer], ms: Int) {
  require are_slower_by(ms, home, slower)

  spec (points, raised) = (
    home.filter(it => it.is_fitted()).map(point_of),
    slower.filter(it => it.is_fitted()).map(point_of),
  )
  claim score_alike(home, slower)
  claim points.size == raised.size
    and every i, point in points { raised[i].0 == point.0 and raised[i].1 == point.1 + ms }

  if home.size > 0 {
    delayed_home(home[..home.size - 1], slower[..slower.size - 1], ms)
  }
}
