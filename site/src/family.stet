// One whole game: a family of badgers, and the player's answers about its homes. This is what's
// saved.
import json { Json }
import random

import ./burrow { Burrow, Generation, generation_count }
import ./chance
import ./pair { Degrees, Kind, Pair }
import ./speed { Answer, Milliseconds, Reading }

// Each generation asks about each of these angles once, so that its speed compares with the
// others'.
const angles: List<Degrees> = [20, 40, 60, 80, 100, 120, 140, 160]

pub const pairs_per_generation = angles.size
pub const pair_count = generation_count * pairs_per_generation

// `pairs_dealt` also counts the pairs that were put away unanswered.
pub type Family {
  pub readonly seed: u32,
  pub readonly answers: List<Answer> = [],
  pairs_dealt: u32 = 0,
}
  claim @answers.size <= pair_count

pub Family is Json

// A reload, or another tab, finds each answer as it was kept, with its kind or its lack of one.
pub proof fn a_save_reads_back(family: Family) {
  claim json.try_decode<Family>(json.encode(family)) == family
}

pub fn Family.new(seed: u32) -> Family { Family { seed } }

pub fn Family.is_finished(self) -> Bool { @answers.size == pair_count }

// The generation that the next pair belongs to, or the last one if there are no more.
pub fn Family.generation(self) -> Generation {
  claim if @answers.size < 48 {
    8 * (result - 1) <= @answers.size < 8 * result
  } else {
    result == 6
  }

  min(@answers.size / pairs_per_generation + 1, generation_count)
}

pub fn Family.is_between_generations(self) -> Bool { @answers.size % pairs_per_generation == 0 }

pub fn Family.home(self, generation: Generation) -> Burrow {
  claim result == burrow.homes(@seed)[generation - 1] and result.rooms.size == 4 + generation

  burrow.homes(@seed)[generation - 1]
}

pub fn Family.answers_in(self, generation: Generation) -> List<Answer> {
  spec earlier = 8 * (generation - 1)
  claim result.size == min(max(@answers.size - earlier, 0), 8)
  claim every i, answer in result { answer == @answers[earlier + i] }

  end = generation * pairs_per_generation
  @answers[min(end - pairs_per_generation, @answers.size)..min(end, @answers.size)]
}

// Someone who only guesses will have one lucky generation in about one game in five. So no
// generation has a speed while the game as a whole is near chance.
pub fn Family.reading_in(self, generation: Generation) -> Reading {
  claim if speed.reading(@answers) is :near_chance { result is not :measured(_) }
  claim if result is :measured(_) {
    not chance.could_be_guessing(@answers.count(answer => answer.is_correct), @answers.size)
  }

  claim if speed.reading(@answers) is not :near_chance {
    identical(result, speed.reading(@answers_in(generation)))
  }

  own = speed.reading(@answers_in(generation))
  if own is not :too_few and speed.reading(@answers) is :near_chance { :near_chance } else { own }
}

// A pair that waits for its answer, and the game as it stood once that pair had been dealt.
pub type Question { pub readonly pair: Pair, pub readonly game: Family }
  claim @game.answers.size < 48
  claim @pair.left.burrow == @game.home(@game.generation())

// Every call deals a fresh pair, so there's nothing to gain by pausing or reloading to think. A
// coin picks its kind, since with equal shares of each the last few could be known by counting.
pub fn Family.deal(edit self) -> Question? {
  claim (result is none) == (@answers.size == 48)
  claim @seed == old @seed and @answers == old @answers
  claim if result is some(asked) { asked.game == self and @pairs_dealt != old @pairs_dealt }

  if @is_finished() { return none }
  var rng = random.stream(@seed, generation_count + 1 + Int(@pairs_dealt))
  @pairs_dealt = @pairs_dealt +% 1
  kind = if rng.chance(0.5) { Kind.same } else { Kind.mirror }
  Question { pair: pair.deal(@home(@generation()), kind, @next_angle(), edit rng), game: self }
}

fn Family.next_angle(self) -> Degrees {
  var rng = random.stream(@seed, @generation())
  rng.sample(angles, angles.size)[@answers.size % pairs_per_generation]
}

// Marks an answer and keeps it, unless the game has moved on since the question was asked, as it
// does when another tab plays.
pub fn Family.record(edit self, asked: Question, said: Kind, ms: Milliseconds) -> Answer? {
  claim (result is not none) == (asked.game == old self)
  claim if result is some(given) { @answers == old @answers + [given] } else { self == old self }
  claim @seed == old @seed and @pairs_dealt == old @pairs_dealt
  claim if result is some(given) {
    given.is_correct == (said == asked.pair.kind)
      and given.kind == asked.pair.kind
      and given.degrees == asked.pair.degrees()
      and given.ms == ms
  }

  // A generation's speed never gets a time that was spent on some other home.
  claim if @answers != old @answers { asked.pair.left.burrow == old @home(@generation()) }

  if asked.game != self { return none }
  kind = asked.pair.kind
  given = Answer { kind, degrees: asked.pair.degrees(), ms, is_correct: said == kind }
  @answers.push(given)
  given
}
