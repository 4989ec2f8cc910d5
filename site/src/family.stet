// One whole game: a family of badgers, and the player's answers about its homes. This is what's
// saved.
import json { Json }
import random

import ./answer { Answer, Milliseconds }
import ./burrow { Burrow, Generation, generation_count, generations }
import ./pair { Degrees, Kind, Pair }

part proofs/family

// Each round asks about each of these angles once, so that one home's speed compares with
// another's.
const angles: List<Degrees> = [20, 40, 60, 80, 100, 120, 140, 160]

pub const pairs_per_round = angles.size
pub const pair_count = generation_count * pairs_per_round
pub const rounds_per_home = 4

// A home's first round comes with its generation, and the player goes back for the others.
pub data Round { generation: Generation, number: Int } where 1 <= number <= rounds_per_home

pub data LaterAnswer { generation: Generation, answer: Answer }
pub LaterAnswer is Json

// `later` has the answers from going back, and `visiting` is the home that the player has gone back
// to. `pairs_dealt` also counts the pairs that were put away unanswered.
pub type Family {
  pub readonly seed: u32,
  pub readonly first_round_answers: List<Answer> = [],
  pairs_dealt: u32 = 0,
  pub readonly later: List<LaterAnswer> = [],
  pub readonly visiting: Generation? = none,
}
  claim @first_round_answers.size <= pair_count
  // A home has three more rounds at most, and none until its first is done.
  claim every generation in 1..=6 { @later.count(it => it.generation == generation) <= 24 }
  claim every it in @later { 8 * it.generation <= @first_round_answers.size }
  // A visit never interrupts a first round, and is to a home that has room for another answer.
  claim if @visiting is some(visited) {
    @first_round_answers.size % 8 == 0
      and 8 * visited <= @first_round_answers.size
      and @later.count(it => it.generation == visited) < 24
  }

pub Family is Json { first_round_answers as "answers" }

// A reload, or another tab, finds each answer as it was kept, with its kind or its lack of one.
pub proof fn a_save_reads_back(family: Family) {
  claim json.try_decode<Family>(json.encode(family)) == family
}

pub fn Family.new(seed: u32) -> Family { Family { seed } }

// Those are the family's own pairs, or the rest of a visit's round.
pub fn Family.has_pairs_left(self) -> Bool {
  @first_round_answers.size < pair_count or @visiting is not none
}

// The youngest generation, which a visit to an older home doesn't change.
pub fn Family.generation(self) -> Generation {
  claim if @first_round_answers.size < 48 {
    8 * (result - 1) <= @first_round_answers.size < 8 * result
  } else {
    result == 6
  }

  min(@first_round_answers.size / pairs_per_round + 1, generation_count)
}

// The round that the next pair belongs to, or the last generation's first if there are no more.
pub fn Family.round(self) -> Round {
  claim result.generation == (@visiting else @generation())
  claim (result.number > 1) == (@visiting is not none)
  claim if @has_pairs_left() {
    result.number == @answers_in_home(result.generation).size / 8 + 1
  }

  generation = @visiting else return Round { generation: @generation(), number: 1 }
  Round { generation, number: @answers_in_home(generation).size / pairs_per_round + 1 }
}

pub fn Family.is_between_rounds(self) -> Bool {
  @first_round_answers.size % pairs_per_round == 0 and @visiting is none
}

pub fn Family.home(self, generation: Generation) -> Burrow {
  claim result == burrow.homes(@seed)[generation - 1] and result.rooms.size == 4 + generation

  burrow.homes(@seed)[generation - 1]
}

// What the whole game is judged by.
pub fn Family.all_answers(self) -> List<Answer> {
  @first_round_answers + @later.map(it => it.answer)
}

// What one home is judged by, in the order that they were given.
pub fn Family.answers_in_home(self, generation: Generation) -> List<Answer> {
  spec earlier = 8 * (generation - 1)
  spec first = min(max(@first_round_answers.size - earlier, 0), 8)
  claim result.size == first + @later.count(it => it.generation == generation) and result.size <= 32
  claim every i in 0..first { result[i] == @first_round_answers[earlier + i] }
  claim result[first..] == @later.filter(it => it.generation == generation).map(it => it.answer)

  eight_of(@first_round_answers, generation)
    + @later.filter(it => it.generation == generation).map(it => it.answer)
}

pub fn Family.answers_in_round(self, round: Round) -> List<Answer> {
  eight_of(@answers_in_home(round.generation), round.number)
}

// The first eight answers, or the second eight, and so on, as far as they've been given.
fn eight_of(answers: [Answer], nth: Int) -> List<Answer> {
  end = nth * pairs_per_round
  answers[min(end - pairs_per_round, answers.size)..min(end, answers.size)]
}

fn Family.is_full(self, generation: Generation) -> Bool {
  @answers_in_home(generation).size == rounds_per_home * pairs_per_round
}

pub fn Family.can_go_back(self, generation: Generation) -> Bool {
  claim result
    == (@visiting is none
      and @first_round_answers.size % 8 == 0
      and 8 <= @answers_in_home(generation).size < 32)

  @is_between_rounds()
    and generation * pairs_per_round <= @first_round_answers.size
    and not @is_full(generation)
}

pub fn Family.homes_to_go_back_to(self) -> List<Generation> {
  claim every generation: Generation { result.has(generation) == @can_go_back(generation) }

  generations.filter(generation => @can_go_back(generation))
}

// Starts a visit, unless the game has moved on since it was offered.
pub fn Family.go_back(edit self, generation: Generation) -> Bool {
  claim result == old @can_go_back(generation)
  claim self == if result { Family { ..old self, visiting: generation } } else { old self }

  if not @can_go_back(generation) { return false }
  @visiting = generation
  true
}

// Ends a visit early. The next one to that home takes up its round where this one stopped.
pub fn Family.leave(edit self) {
  claim self == Family { ..old self, visiting: none }

  @visiting = none
}

// A pair that waits for its answer, and the game as it stood once that pair had been dealt.
pub type Question { pub readonly pair: Pair, pub readonly game: Family }
  claim @game.first_round_answers.size < 48 or @game.visiting is not none
  claim @pair.left.burrow == @game.home(@game.round().generation)
  claim @pair.left.burrow.rooms.size == 4 + (@game.visiting else @game.generation())

// Every call deals a fresh pair, so there's nothing to gain by pausing or reloading to think. A
// coin picks its kind, since with equal shares of each the last few could be known by counting.
pub fn Family.deal(edit self) -> Question? {
  claim (result is none) == (@first_round_answers.size == 48 and @visiting is none)
  claim @seed == old @seed and @first_round_answers == old @first_round_answers
  claim @later == old @later and @visiting == old @visiting
  claim if result is some(asked) { asked.game == self and @pairs_dealt != old @pairs_dealt }

  if not @has_pairs_left() { return none }
  var rng = random.stream(@seed, generation_count + 1 + Int(@pairs_dealt))
  @pairs_dealt = @pairs_dealt +% 1
  kind = if rng.chance(0.5) { Kind.same } else { Kind.mirror }
  home = @home(@round().generation)
  Question { pair: pair.deal(home, kind, @next_angle(), edit rng), game: self }
}

// A round's order is the same each time that it's worked out, so one that was left can be finished.
// Stream 0 digs the homes and those above the generations deal the pairs, so later rounds go below.
fn Family.next_angle(self) -> Degrees {
  round = @round()
  var rng = random.stream(@seed, round.generation - (generation_count + 1) * (round.number - 1))
  rng.sample(angles, angles.size)[@answers_in_round(round).size]
}

// Marks an answer and keeps it, unless the game has moved on since the question was asked, as it
// does when another tab plays.
pub fn Family.record(edit self, asked: Question, said: Kind, ms: Milliseconds) -> Answer? {
  claim (result is not none) == (asked.game == old self)
  claim if result is none { self == old self }
  claim @seed == old @seed and @pairs_dealt == old @pairs_dealt
  claim if result is some(given) {
    given.is_correct == (said == asked.pair.kind)
      and given.kind == asked.pair.kind
      and given.degrees == asked.pair.degrees()
      and given.ms == ms
  }

  // Going back never digs a room, changes an earlier answer or uses up one of the family's own
  // pairs.
  claim if result is some(given) {
    if old @visiting is some(generation) {
      @first_round_answers == old @first_round_answers
        and @later == old @later + [LaterAnswer { generation, answer: given }]
    } else {
      @first_round_answers == old @first_round_answers + [given]
        and @later == old @later
        and @visiting is none
    }
  }

  // A visit lasts to the end of its round, and no longer.
  claim if result is not none and old @visiting is some(generation) {
    @visiting == if @answers_in_home(generation).size % 8 == 0 { none } else { some(generation) }
  }

  // An answer counts once, for the home whose casts were shown and for no other.
  claim if result is not none { asked.pair.left.burrow == old @home(@round().generation) }
  claim if result is some(given) { is_permutation(@all_answers(), old @all_answers() + [given]) }
  claim if result is some(given) {
    every generation: Generation {
      if asked.pair.left.burrow.rooms.size == 4 + generation {
        @answers_in_home(generation) == (old self).answers_in_home(generation) + [given]
      } else {
        @answers_in_home(generation) == (old self).answers_in_home(generation)
      }
    }
  }

  if asked.game != self { return none }
  kind = asked.pair.kind
  given = Answer { kind, degrees: asked.pair.degrees(), ms, is_correct: said == kind }
  @keep(given)
  given
}

fn Family.keep(edit self, given: Answer) {
  require @has_pairs_left()
  spec home = old (@visiting else @generation())
  claim @answers_in_home(home) == (old self).answers_in_home(home) + [given]
  claim every other: Generation {
    other == home or @answers_in_home(other) == (old self).answers_in_home(other)
  }

  generation = @visiting else return @first_round_answers.push(given)
  if @answers_in_round(@round()).size == pairs_per_round - 1 { @visiting = none }
  @later.push(LaterAnswer { generation, answer: given })
}
