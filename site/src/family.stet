// One whole game: a family of badgers, and the player's answers about its homes. This is what's
// saved.
import json { Json }
import random

import ./answer { Answer, Milliseconds }
import ./burrow { Burrow, Generation, generation_count, generations }
import ./pair { Degrees, Kind, Pair }

part family/rounds, family/dealing, proofs/family

// Each round asks about each of these angles once, so that one home's speed compares with
// another's.
const angles: List<Degrees> = [20, 40, 60, 80, 100, 120, 140, 160]

pub const pairs_per_round = angles.size
pub const pair_count = generation_count * pairs_per_round
pub const rounds_per_home = 4

pub data LaterAnswer { generation: Generation, answer: Answer }
pub LaterAnswer is Json

// `later` has the answers from going back, and `visiting` is the home that the player has gone back
// to. `pairs_dealt` also counts the pairs that were put away unanswered.
pub type Family {
  pub readonly seed: u32,
  pub readonly first_round_answers: List<Answer> = [],
  pairs_dealt: u32 = 0,
  pub readonly later: List<LaterAnswer> = [],
  pub readonly visiting: Generation? = none,
}
  claim @first_round_answers.size <= pair_count
  // A home has three more rounds at most, and none until its first is done.
  claim every generation in 1..=6 { @later.count(it => it.generation == generation) <= 24 }
  claim every it in @later { 8 * it.generation <= @first_round_answers.size }
  // A visit never interrupts a first round, and is to a home that has room for another answer.
  claim if @visiting is some(visited) {
    @first_round_answers.size % 8 == 0
      and 8 * visited <= @first_round_answers.size
      and @later.count(it => it.generation == visited) < 24
  }

pub Family is Json { first_round_answers as "answers" }

// A reload, or another tab, finds each answer as it was kept, with its kind or its lack of one.
pub proof fn a_save_reads_back(family: Family) {
  claim json.try_decode<Family>(json.encode(family)) == family
}

pub fn Family.new(seed: u32) -> Family { Family { seed } }

// The youngest generation, which a visit to an older home doesn't change.
pub fn Family.generation(self) -> Generation {
  claim if @first_round_answers.size < 48 {
    8 * (result - 1) <= @first_round_answers.size < 8 * result
  } else {
    result == 6
  }

  min(@first_round_answers.size / pairs_per_round + 1, generation_count)
}

pub fn Family.home(self, generation: Generation) -> Burrow {
  claim result == burrow.homes(@seed)[generation - 1] and result.rooms.size == 4 + generation

  burrow.homes(@seed)[generation - 1]
}

// What the whole game is judged by.
pub fn Family.all_answers(self) -> List<Answer> {
  @first_round_answers + @later.map(it => it.answer)
}

// What one home is judged by, in the order that they were given.
pub fn Family.answers_in_home(self, generation: Generation) -> List<Answer> {
  spec earlier = 8 * (generation - 1)
  spec first = min(max(@first_round_answers.size - earlier, 0), 8)
  claim result.size == first + @later.count(it => it.generation == generation) and result.size <= 32
  claim every i in 0..first { result[i] == @first_round_answers[earlier + i] }
  claim result[first..] == @later.filter(it => it.generation == generation).map(it => it.answer)

  eight_of(@first_round_answers, generation)
    + @later.filter(it => it.generation == generation).map(it => it.answer)
}

// The first eight answers, or the second eight, and so on, as far as they've been given.
fn eight_of(answers: [Answer], nth: Int) -> List<Answer> {
  end = nth * pairs_per_round
  answers[min(end - pairs_per_round, answers.size)..min(end, answers.size)]
}
