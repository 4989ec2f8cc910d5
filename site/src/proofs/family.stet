// Lemmas that carry what's known of each home's judged answers over to the whole game.
part of family

spec fn home_by_home(family: Family) -> [Answer] {
  family.answers_in_home(1)
    + family.answers_in_home(2)
    + family.answers_in_home(3)
    + family.answers_in_home(4)
    + family.answers_in_home(5)
    + family.answers_in_home(6)
}

proof fn the_homes_reorder_the_game(family: Family) {
  claim is_permutation(home_by_home(family), family.all_answers())

  prove every answer: Answer {
    home_by_home(family).count_of(answer) == family.all_answers().count_of(answer)
  } by {
    the_homes_make_up_the_game(family, answer)
    prove copies(home_by_home(family), answer) == copies(family.all_answers(), answer)
    copies_are_counted(home_by_home(family), answer)
    copies_are_counted(family.all_answers(), answer)
  }
}

proof fn copies_are_counted(answers: [Answer], answer: Answer) {
  claim copies(answers, answer) == answers.count_of(answer)

  if answers.size > 0 { copies_are_counted(answers[..answers.size - 1], answer) }
}

proof fn judging_keeps_the_score(judged: [JudgedAnswer], answers: [Answer]) {
  require is_permutation(answers_among(judged), answers)
  claim judged.size == answers.size
  claim judged.count(it => it.answer.is_correct) == answers.count(it => it.is_correct)

  permutation_size(answers_among(judged), answers)
  permutation_filter(answers_among(judged), answers, it => it.is_correct)
}

proof fn six_homes_join(homes: [List<JudgedAnswer>]) {
  require homes.size == 6
  claim homes.flat_map(home => home)
    == homes[0] + homes[1] + homes[2] + homes[3] + homes[4] + homes[5]
}
