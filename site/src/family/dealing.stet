// Deals the next pair, and marks and keeps its answer.
part of family

// A pair that waits for its answer, and the game as it stood once that pair had been dealt.
pub type Question { pub readonly pair: Pair, pub readonly game: Family }
  claim @game.first_round_answers.size < 48 or @game.visiting is not none
  claim @pair.left.burrow == @game.home(@game.round().generation)
  claim @pair.left.burrow.rooms.size == 4 + (@game.visiting else @game.generation())

// Every call deals a fresh pair, so there's nothing to gain by pausing or reloading to think. A
// coin picks its kind, since with equal shares of each the last few could be known by counting.
pub fn Family.deal(edit self) -> Question? {
  claim (result is none) == (@first_round_answers.size == 48 and @visiting is none)
  claim @seed == old @seed and @first_round_answers == old @first_round_answers
  claim @later == old @later and @visiting == old @visiting
  claim if result is some(asked) { asked.game == self and @pairs_dealt != old @pairs_dealt }

  if not @has_pairs_left() { return none }
  var rng = random.stream(@seed, generation_count + 1 + Int(@pairs_dealt))
  @pairs_dealt = @pairs_dealt +% 1
  kind = if rng.chance(0.5) { Kind.same } else { Kind.mirror }
  home = @home(@round().generation)
  Question { pair: pair.deal(home, kind, @next_angle(), edit rng), game: self }
}

// A round's order is the same each time that it's worked out, so one that was left can be finished.
// Stream 0 digs the homes and those above the generations deal the pairs, so later rounds go below.
fn Family.next_angle(self) -> Degrees {
  round = @round()
  var rng = random.stream(@seed, round.generation - (generation_count + 1) * (round.number - 1))
  rng.sample(angles, angles.size)[@answers_in_round(round).size]
}

// Marks an answer and keeps it, unless the game has moved on since the question was asked, as it
// does when another tab plays.
pub fn Family.record(edit self, asked: Question, said: Kind, ms: Milliseconds) -> Answer? {
  claim (result is not none) == (asked.game == old self)
  claim if result is none { self == old self }
  claim @seed == old @seed and @pairs_dealt == old @pairs_dealt
  claim if result is some(given) {
    given.is_correct == (said == asked.pair.kind)
      and given.kind == asked.pair.kind
      and given.degrees == asked.pair.degrees()
      and given.ms == ms
  }

  // Going back never digs a room, changes an earlier answer or uses up one of the family's own
  // pairs.
  claim if result is some(given) {
    if old @visiting is some(generation) {
      @first_round_answers == old @first_round_answers
        and @later == old @later + [LaterAnswer { generation, answer: given }]
    } else {
      @first_round_answers == old @first_round_answers + [given]
        and @later == old @later
        and @visiting is none
    }
  }

  // A visit lasts to the end of its round, and no longer.
  claim if result is not none and old @visiting is some(generation) {
    @visiting == if @answers_in_home(generation).size % 8 == 0 { none } else { some(generation) }
  }

  // An answer counts once, for the home whose casts were shown and for no other.
  claim if result is not none { asked.pair.left.burrow == old @home(@round().generation) }
  claim if result is some(given) { is_permutation(@all_answers(), old @all_answers() + [given]) }
  claim if result is some(given) {
    every generation: Generation {
      if asked.pair.left.burrow.rooms.size == 4 + generation {
        @answers_in_home(generation) == (old self).answers_in_home(generation) + [given]
      } else {
        @answers_in_home(generation) == (old self).answers_in_home(generation)
      }
    }
  }

  if asked.game != self { return none }
  kind = asked.pair.kind
  given = Answer { kind, degrees: asked.pair.degrees(), ms, is_correct: said == kind }
  @keep(given)
  given
}

fn Family.keep(edit self, given: Answer) {
  require @has_pairs_left()
  spec home = old (@visiting else @generation())
  claim @answers_in_home(home) == (old self).answers_in_home(home) + [given]
  claim every other: Generation {
    other == home or @answers_in_home(other) == (old self).answers_in_home(other)
  }

  generation = @visiting else return @first_round_answers.push(given)
  if @answers_in_round(@round()).size == pairs_per_round - 1 { @visiting = none }
  @later.push(LaterAnswer { generation, answer: given })
}
