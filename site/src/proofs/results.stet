// Rules that compare two games' readings, and then the lemmas that proofs use.
part of results

// A player is never told another speed, or shown another line, for having lingered over a mirror
// pair or a miss, or for the angle that it came at.
pub proof fn mirrors_and_misses_move_nothing(family: Family, other: Family) {
  require every generation: Generation {
    lapse.differ_only_in_mirrors_and_misses(
      family.answers_in_home(generation),
      other.answers_in_home(generation),
    )
  }

  claim identical(reading(family), reading(other))
  claim every generation: Generation {
    identical(reading_in(family, generation), reading_in(other, generation))
  }

  prove every generation: Generation {
    lapse.same_score_and_fitted_answers(judged_in(family, generation), judged_in(other, generation))
  } by {
    lapse.mirrors_and_misses_change_no_fit(
      family.answers_in_home(generation),
      other.answers_in_home(generation),
    )
  }

  // So both games have the same score and the same fitted answers, and a reading uses nothing else.
  speed.only_the_score_and_the_fitted_matter(judged_homes(family), judged_homes(other))
  prove every generation: Generation {
    identical(
      speed.reading([judged_in(family, generation)]),
      speed.reading([judged_in(other, generation)]),
    )
  } by {
    speed.only_the_score_and_the_fitted_matter(
      [judged_in(family, generation)],
      [judged_in(other, generation)],
    )
  }
}

// Larger homes take longer, and that's never taken for turning. Adding the same time to all of one
// home's answers leaves the whole game's speed as it was, so long as the same ones are lapses.
pub proof fn a_slower_home_moves_no_speed(
  family: Family,
  other: Family,
  home: Generation,
  ms: Int,
) {
  require every generation: Generation {
    speed.are_slower_by(
      if generation == home { ms } else { 0 },
      judged_in(family, generation),
      judged_in(other, generation),
    )
  }

  claim speed.give_the_same_speed(reading(family), reading(other))

  spec delays = generations.map(generation => if generation == home { ms } else { 0 })
  speed.a_delay_does_not_matter(judged_homes(family), judged_homes(other), delays)
}

// A game with no lapses reads just as it would if nobody looked for them.
pub proof fn no_lapse_means_no_change(family: Family) {
  require all_judged(family).all(it => not it.is_lapse)
  claim identical(
    reading(family),
    speed.reading(generations.map(generation => family.answers_in_home(generation).map(unjudged))),
  )
  claim every generation: Generation {
    judged_in(family, generation) == family.answers_in_home(generation).map(unjudged)
  }
}

fn unjudged(answer: Answer) -> JudgedAnswer { JudgedAnswer { answer, is_lapse: false } }

proof fn judging_keeps_the_score(judged: [JudgedAnswer], answers: [Answer]) {
  require is_permutation(answers_among(judged), answers)
  claim judged.size == answers.size
  claim judged.count(it => it.answer.is_correct) == answers.count(it => it.is_correct)

  permutation_size(answers_among(judged), answers)
  permutation_filter(answers_among(judged), answers, it => it.is_correct)
}

proof fn six_homes_join(homes: [List<JudgedAnswer>]) {
  require homes.size == 6
  claim homes.flat_map(home => home)
    == homes[0] + homes[1] + homes[2] + homes[3] + homes[4] + homes[5]
}
