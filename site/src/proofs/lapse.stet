// Lemmas for the claims in lapse.stet.
part of lapse

proof fn most_are_kept(times: [Int], twice_usual: Int?) {
  require twice_usual == twice_median(times) and every ms in times { ms >= 0 }
  claim if times.size > 0 {
    2 * times.count(ms => not is_too_slow(ms, twice_usual)) > times.size
  }

  if times.is_empty() { return }
  spec in_order = times.sorted()
  spec kept = times.size / 2 + 1

  // Up to the later of the middle two, no time is more than twice the median.
  prove every ms in in_order[..kept] { not is_too_slow(ms, twice_usual) }
  prove in_order[..kept].count(ms => not is_too_slow(ms, twice_usual)) == kept
  prove in_order.count(ms => not is_too_slow(ms, twice_usual)) >= kept
}

proof fn kept_times_are_the_fitted(home: [Answer], twice_usual: Int?) {
  claim home
      .map(answer => JudgedAnswer { answer, is_lapse: is_too_slow(answer.ms, twice_usual) })
      .count(it => it.is_fitted())
    == home
      .filter(answer => answer.is_correct_match())
      .map(answer => Int(answer.ms))
      .count(ms => not is_too_slow(ms, twice_usual))

  if home.size > 0 {
    kept_times_are_the_fitted(home[..home.size - 1], twice_usual)
  }
}

proof fn have_the_same_matches(answers: [Answer], others: [Answer]) {
  require differ_only_in_mirrors_and_misses(answers, others)
  claim answers.count(it => it.is_correct) == others.count(it => it.is_correct)
  claim answers.filter(it => it.is_correct_match()) == others.filter(it => it.is_correct_match())

  if answers.size > 0 {
    have_the_same_matches(answers[..answers.size - 1], others[..others.size - 1])
  }
}
