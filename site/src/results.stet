// What a family's answers add up to: which are lapses, the whole game's reading and each home's,
// and the home to go back to.
import ./answer { Answer }
import ./burrow { Generation, generations }
import ./chance
import ./family { Family, home_by_home, the_homes_reorder_the_game }
import ./lapse { JudgedAnswer }
import ./speed { Reading }

part proofs/results

pub fn judged_in(family: Family, generation: Generation) -> List<JudgedAnswer> {
  claim answers_among(result) == family.answers_in_home(generation)

  lapse.judge(family.answers_in_home(generation))
}

// Larger homes take longer, so even in the whole game each answer is judged within its own home.
fn judged_homes(family: Family) -> List<List<JudgedAnswer>> {
  claim result.size == 6 and every i, home in result { home == judged_in(family, i + 1) }

  generations.map(generation => judged_in(family, generation))
}

pub fn all_judged(family: Family) -> List<JudgedAnswer> {
  claim result
    == judged_in(family, 1)
      + judged_in(family, 2)
      + judged_in(family, 3)
      + judged_in(family, 4)
      + judged_in(family, 5)
      + judged_in(family, 6)

  // A lapse is still an answer.
  claim is_permutation(answers_among(result), family.all_answers())

  judged = judged_homes(family).flat_map(home => home)
  proof six_homes_join(judged_homes(family))
  prove judged
    == judged_in(family, 1)
      + judged_in(family, 2)
      + judged_in(family, 3)
      + judged_in(family, 4)
      + judged_in(family, 5)
      + judged_in(family, 6)
  prove answers_among(judged) == home_by_home(family)
  proof the_homes_reorder_the_game(family)
  judged
}

spec fn answers_among(judged: [JudgedAnswer]) -> [Answer] { judged.map(it => it.answer) }

pub fn reading(family: Family) -> Reading {
  spec all = family.all_answers()
  claim identical(result, speed.reading(judged_homes(family)))

  // Every answer counts in the test of chance, even a lapse.
  claim (result is :too_few) == (all.size < 8)
  claim (result is :near_chance)
    == (all.size >= 8 and chance.could_be_guessing(all.count(it => it.is_correct), all.size))

  homes = judged_homes(family)
  proof six_homes_join(homes)
  proof the_homes_reorder_the_game(family)
  prove answers_among(homes.flat_map(home => home)) == home_by_home(family)
  proof judging_keeps_the_score(homes.flat_map(home => home), all)
  speed.reading(homes)
}

// Someone who only guesses will have one lucky generation in about one game in five. So no
// generation has a speed while the game as a whole is near chance.
pub fn reading_in(family: Family, generation: Generation) -> Reading {
  spec all = family.all_answers()
  claim if reading(family) is :near_chance { result is not :measured(_) }
  claim if reading(family) is :near_chance {
    if family.answers_in_home(generation).size < 8 {
      result is :too_few
    } else {
      result is :near_chance
    }
  }

  claim if result is :measured(_) {
    not chance.could_be_guessing(all.count(it => it.is_correct), all.size)
  }

  claim if reading(family) is not :near_chance {
    identical(result, speed.reading([judged_in(family, generation)]))
  }

  own = speed.reading([judged_in(family, generation)])
  if own is not :too_few and reading(family) is :near_chance { :near_chance } else { own }
}

// How many of a home's answers its speed can be fitted to.
pub fn matches_in(family: Family, generation: Generation) -> Int {
  claim result == judged_in(family, generation)
    .count(it => it.answer.is_correct and it.answer.kind != :mirror and not it.is_lapse)

  judged_in(family, generation).count(it => it.is_fitted())
}

// The home that a finished game knows least about, of those that can take another round.
pub fn suggested_home(family: Family) -> Generation? {
  claim (result is not none)
    == (not family.has_pairs_left()
      and any generation: Generation { family.answers_in_home(generation).size < 32 })
  claim if result is some(home) {
    family.can_go_back(home) and every other: Generation {
      if other != home and family.answers_in_home(other).size < 32 {
        matches_in(family, home) < matches_in(family, other)
          or (matches_in(family, home) == matches_in(family, other) and home < other)
      }
    }
  }

  if family.has_pairs_left() { return none }
  family.homes_to_go_back_to().min_by(generation => (matches_in(family, generation), generation))
}
