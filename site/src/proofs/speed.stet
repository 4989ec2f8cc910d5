// Rules about readings that no one function can claim, and then the lemmas that proofs use.
part of speed

// An answer that isn't fitted, such as a lapse, bears on a reading only through the score.
pub proof fn only_the_score_and_the_fitted_matter(
  homes: [List<JudgedAnswer>],
  others: [List<JudgedAnswer>],
) {
  require homes.size == others.size
    and every i, home in homes { lapse.same_score_and_fitted_answers(home, others[i]) }
  claim identical(reading(homes), reading(others))

  same_counts_in_all(homes, others)
  is_read_from_its_fit(homes)
  is_read_from_its_fit(others)
  prove homes.map(fitted_points) == others.map(fitted_points)
}

// Putting a home's answers in another order changes no reading. No other proof needs this: it's a
// rule in its own right, which `stet prove` checks though nothing calls it.
pub proof fn order_does_not_matter(homes: [List<JudgedAnswer>], others: [List<JudgedAnswer>]) {
  require homes.size == others.size and every i, home in homes { is_permutation(home, others[i]) }
  claim identical(reading(homes), reading(others))

  prove every i, home in homes {
    same_counts(home, others[i]) and is_permutation(fitted_points(home), fitted_points(others[i]))
  }

  same_counts_in_all(homes, others)
  is_read_from_its_fit(homes)
  is_read_from_its_fit(others)
  trend.order_does_not_matter(homes.map(fitted_points), others.map(fitted_points))
}

// `delays` says how much longer each home's answers took.
pub proof fn a_delay_does_not_matter(
  homes: [List<JudgedAnswer>],
  slower: [List<JudgedAnswer>],
  delays: [Int],
) {
  require homes.size == slower.size == delays.size
    and every i, home in homes { are_slower_by(delays[i], home, slower[i]) }
  claim give_the_same_speed(reading(homes), reading(slower))

  prove every i, home in homes {
    same_counts(home, slower[i])
      and trend.are_spread_alike(fitted_points(home), fitted_points(slower[i]))
  } by {
    delayed_home(home, slower[i], delays[i])
    trend.height_does_not_matter(fitted_points(home), fitted_points(slower[i]), delays[i])
  }

  same_counts_in_all(homes, slower)
  is_read_from_its_fit(homes)
  is_read_from_its_fit(slower)
  trend.only_the_spreads_matter(homes.map(fitted_points), slower.map(fitted_points))
}

pub spec fn are_slower_by(ms: Int, answers: [JudgedAnswer], slower: [JudgedAnswer]) -> Bool {
  answers.size == slower.size and every i, it in answers {
    slower[i].answer.ms == it.answer.ms + ms
      and slower[i].answer.kind == it.answer.kind
      and slower[i].answer.degrees == it.answer.degrees
      and slower[i].answer.is_correct == it.answer.is_correct
      and slower[i].is_lapse == it.is_lapse
  }
}

// A speed, its range and whether it's rough come from a trend's whole numbers, and not its line.
pub spec fn give_the_same_speed(reading: Reading, other: Reading) -> Bool {
  if reading is :measured(found) and other is :measured(other_found) {
    identical(found, Trend { ..other_found, line: found.line })
  } else {
    identical(reading, other)
  }
}

pub proof fn a_rough_slope_has_few_dots_or_is_under_three_errors(
  found: Trend,
  points: [List<DataPoint>],
) {
  require found.is_of(points)
  claim is_rough(found) == (trend.count(points) < 7 or trend.lead_over(3, points) < 0)
}

proof fn a_right_answer_with_no_kind_is_fitted_or_a_lapse(answers: [JudgedAnswer]) {
  claim if answers.all(it => it.answer.kind is none) {
    answers.count(it => it.answer.is_correct)
      == answers.count(it => it.is_fitted())
        + answers.count(it => it.answer.is_correct and it.is_lapse)
  }

  if answers.size > 0 {
    a_right_answer_with_no_kind_is_fitted_or_a_lapse(answers[..answers.size - 1])
  }
}

proof fn the_fitted_are_the_points(homes: [List<JudgedAnswer>]) {
  require every home in homes { fitted_points(home) returns _ }
  claim homes.flat_map(home => home).count(it => it.is_fitted())
    == trend.count(homes.map(fitted_points))
  claim homes.flat_map(home => home).count(it => it.is_fitted())
    == matches_among(homes.flat_map(home => home)).size

  if homes.size > 0 { the_fitted_are_the_points(homes[..homes.size - 1]) }
}

proof fn is_read_from_its_fit(homes: [List<JudgedAnswer>]) {
  spec answers = homes.flat_map(home => home)
  spec points = homes.map(fitted_points)
  claim (reading(homes) is :too_few) == (answers.size < 8)
  claim (reading(homes) is :near_chance)
    == (answers.size >= 8
      and could_be_guessing(answers.count(it => it.answer.is_correct), answers.size))
  claim (reading(homes) is :too_few_matches)
    == (reading(homes) is not :too_few | :near_chance and answers.count(it => it.is_fitted()) < 3)
  claim if reading(homes) is :no_rise | :measured(_) { trend.fit(points) returns _ }
  claim if reading(homes) is :measured(found) {
    identical(trend.fit(points), some(found)) and found.xy > 0 and trend.lead_over(1, points) > 0
  }

  claim if reading(homes) is :no_rise {
    not (trend.fit(points) is some(found) and found.xy > 0 and trend.lead_over(1, points) > 0)
  }
}

// As many answers, as many right and as many fitted, though not necessarily the same ones.
spec fn same_counts(answers: [JudgedAnswer], others: [JudgedAnswer]) -> Bool {
  answers.size == others.size
    and answers.count(it => it.answer.is_correct) == others.count(it => it.answer.is_correct)
    and answers.count(it => it.is_fitted()) == others.count(it => it.is_fitted())
}

proof fn same_counts_in_all(homes: [List<JudgedAnswer>], others: [List<JudgedAnswer>]) {
  require homes.size == others.size and every i, home in homes { same_counts(home, others[i]) }
  claim same_counts(homes.flat_map(home => home), others.flat_map(home => home))

  if homes.size > 0 {
    same_counts_in_all(homes[..homes.size - 1], others[..others.size - 1])
  }
}

proof fn delayed_home(home: [JudgedAnswer], slower: [JudgedAnswer], ms: Int) {
  require are_slower_by(ms, home, slower)

  spec (points, raised) = (
    home.filter(it => it.is_fitted()).map(point_of),
    slower.filter(it => it.is_fitted()).map(point_of),
  )
  claim same_counts(home, slower)
  claim points.size == raised.size
    and every i, point in points { raised[i].0 == point.0 and raised[i].1 == point.1 + ms }

  if home.size > 0 {
    delayed_home(home[..home.size - 1], slower[..slower.size - 1], ms)
  }
}
