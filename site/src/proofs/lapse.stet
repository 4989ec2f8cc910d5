// A rule that compares two homes' lapses, and then the lemmas that proofs use.
part of lapse

// However long a mirror pair or a miss took, the same correct matching pairs are lapses.
pub proof fn mirrors_and_misses_change_no_fit(home: [Answer], other: [Answer]) {
  require differ_only_in_mirrors_and_misses(home, other)
  claim same_score_and_fitted_answers(judge(home), judge(other))

  have_the_same_matches(home, other)
}

pub spec fn differ_only_in_mirrors_and_misses(answers: [Answer], others: [Answer]) -> Bool {
  answers.size == others.size and every i, answer in answers {
    if answer.kind == :mirror or not answer.is_correct {
      others[i].kind == answer.kind and others[i].is_correct == answer.is_correct
    } else {
      others[i] == answer
    }
  }
}

// The score is the same, and the fitted answers are the very same ones, in the same order.
pub spec fn same_score_and_fitted_answers(answers: [JudgedAnswer], others: [JudgedAnswer]) -> Bool {
  answers.size == others.size
    and answers.count(it => it.answer.is_correct) == others.count(it => it.answer.is_correct)
    and answers.filter(it => it.is_fitted()) == others.filter(it => it.is_fitted())
}

proof fn most_are_kept(times: [Int], twice_usual: Int?) {
  require twice_usual == twice_median(times) and every ms in times { ms >= 0 }
  claim if times.size > 0 {
    2 * times.count(ms => not is_too_slow(ms, twice_usual)) > times.size
  }

  if times.is_empty() { return }
  spec in_order = times.sorted()
  spec kept = times.size / 2 + 1

  // Up to the later of the middle two, no time is more than twice the median.
  prove every ms in in_order[..kept] { not is_too_slow(ms, twice_usual) }
  prove in_order[..kept].count(ms => not is_too_slow(ms, twice_usual)) == kept
  prove in_order.count(ms => not is_too_slow(ms, twice_usual)) >= kept
}

proof fn kept_times_are_the_fitted(home: [Answer], twice_usual: Int?) {
  claim home
      .map(answer => JudgedAnswer { answer, is_lapse: is_too_slow(answer.ms, twice_usual) })
      .count(it => it.is_fitted())
    == home
      .filter(answer => answer.is_correct_match())
      .map(answer => Int(answer.ms))
      .count(ms => not is_too_slow(ms, twice_usual))

  if home.size > 0 {
    kept_times_are_the_fitted(home[..home.size - 1], twice_usual)
  }
}

proof fn have_the_same_matches(answers: [Answer], others: [Answer]) {
  require differ_only_in_mirrors_and_misses(answers, others)
  claim answers.count(it => it.is_correct) == others.count(it => it.is_correct)
  claim answers.filter(it => it.is_correct_match()) == others.filter(it => it.is_correct_match())

  if answers.size > 0 {
    have_the_same_matches(answers[..answers.size - 1], others[..others.size - 1])
  }
}
