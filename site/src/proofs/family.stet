// Proofs that the whole game's answers are just its six homes' together.
part of family

// The whole game is just its six homes together, so no answer is left out or counted twice. It's
// never longer than the table of odds in chance.stet.
pub proof fn the_homes_make_up_the_game(family: Family, answer: Answer) {
  claim copies(family.all_answers(), answer)
    == generations.sum(generation => copies(family.answers_in_home(generation), answer))
  claim family.all_answers().size <= 192

  later_answers_split(family.later, answer)
  first_answers_split(family.first_round_answers, answer)
  prove copies(family.all_answers(), answer)
    == copies(family.first_round_answers, answer)
      + copies(family.later.map(it => it.answer), answer)
  prove every generation in generations {
    copies(family.answers_in_home(generation), answer)
      == copies(eight_of(family.first_round_answers, generation), answer)
        + later_copies(family.later, generation, answer)
  }
}

pub spec fn home_by_home(family: Family) -> [Answer] {
  family.answers_in_home(1)
    + family.answers_in_home(2)
    + family.answers_in_home(3)
    + family.answers_in_home(4)
    + family.answers_in_home(5)
    + family.answers_in_home(6)
}

// The same, in the form that carries each home's judged answers over to the whole game.
pub proof fn the_homes_reorder_the_game(family: Family) {
  claim is_permutation(home_by_home(family), family.all_answers())

  prove every answer: Answer {
    home_by_home(family).count_of(answer) == family.all_answers().count_of(answer)
  } by {
    the_homes_make_up_the_game(family, answer)
    prove copies(home_by_home(family), answer) == copies(family.all_answers(), answer)
    copies_are_counted(home_by_home(family), answer)
    copies_are_counted(family.all_answers(), answer)
  }
}

spec fn copies(answers: [Answer], answer: Answer) -> Int { answers.count(it => it == answer) }

spec fn later_copies(later: [LaterAnswer], generation: Int, answer: Answer) -> Int {
  copies(later.filter(it => it.generation == generation).map(it => it.answer), answer)
}

proof fn first_answers_split(answers: [Answer], answer: Answer) {
  require answers.size <= 48
  claim copies(answers, answer)
    == generations.sum(generation => copies(eight_of(answers, generation), answer))
}

proof fn later_answers_split(later: [LaterAnswer], answer: Answer) {
  claim later.size == generations.sum(generation => later.count(it => it.generation == generation))
  claim copies(later.map(it => it.answer), answer)
    == generations.sum(generation => later_copies(later, generation, answer))

  if later.size > 0 { later_answers_split(later[..later.size - 1], answer) }
}

proof fn copies_are_counted(answers: [Answer], answer: Answer) {
  claim copies(answers, answer) == answers.count_of(answer)

  if answers.size > 0 { copies_are_counted(answers[..answers.size - 1], answer) }
}
