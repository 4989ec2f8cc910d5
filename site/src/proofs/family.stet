// Lemmas that carry what's known of each home's judged answers over to the whole game.
part of family

spec fn home_by_home(family: Family) -> [Answer] {
  family.answers_in(1)
    + family.answers_in(2)
    + family.answers_in(3)
    + family.answers_in(4)
    + family.answers_in(5)
    + family.answers_in(6)
}

proof fn the_homes_reorder_the_game(family: Family) {
  claim is_permutation(home_by_home(family), family.all_answers())

  prove every answer: Answer {
    home_by_home(family).count_of(answer) == family.all_answers().count_of(answer)
  } by {
    the_homes_make_up_the_game(family, answer)
    prove copies(home_by_home(family), answer) == copies(family.all_answers(), answer)
    copies_are_counted(home_by_home(family), answer)
    copies_are_counted(family.all_answers(), answer)
  }
}

proof fn copies_are_counted(answers: [Answer], answer: Answer) {
  claim copies(answers, answer) == answers.count_of(answer)

  if answers.size > 0 { copies_are_counted(answers[..answers.size - 1], answer) }
}

proof fn judging_keeps_the_score(judged: [JudgedAnswer], answers: [Answer]) {
  require is_permutation(answers_among(judged), answers)
  claim judged.size == answers.size
  claim judged.count(it => it.answer.is_correct) == answers.count(it => it.is_correct)

  permutation_size(answers_among(judged), answers)
  permutation_filter(answers_among(judged), answers, it => it.is_correct)
}

proof fn alike_in_each_home_is_alike_in_all(family: Family, other: Family) {
  require every generation: Generation {
    speed.count_and_fit_alike(family.judged_in(generation), other.judged_in(generation))
  }

  claim speed.count_and_fit_alike(family.all_judged(), other.all_judged())

  spec (a1, a2, a3) = (family.judged_in(1), family.judged_in(2), family.judged_in(3))
  spec (a4, a5, a6) = (family.judged_in(4), family.judged_in(5), family.judged_in(6))
  spec (b1, b2, b3) = (other.judged_in(1), other.judged_in(2), other.judged_in(3))
  spec (b4, b5, b6) = (other.judged_in(4), other.judged_in(5), other.judged_in(6))
  joined_alike(a1, b1, a2, b2)
  joined_alike(a1 + a2, b1 + b2, a3, b3)
  joined_alike(a1 + a2 + a3, b1 + b2 + b3, a4, b4)
  joined_alike(a1 + a2 + a3 + a4, b1 + b2 + b3 + b4, a5, b5)
  joined_alike(a1 + a2 + a3 + a4 + a5, b1 + b2 + b3 + b4 + b5, a6, b6)
}

proof fn joined_alike(
  a: [JudgedAnswer],
  b: [JudgedAnswer],
  more_a: [JudgedAnswer],
  more_b: [JudgedAnswer],
) {
  require speed.count_and_fit_alike(a, b) and speed.count_and_fit_alike(more_a, more_b)
  claim speed.count_and_fit_alike(a + more_a, b + more_b)
}
