// Which round is being played, and the visits that go back to a home for another.
part of family

// A home's first round comes with its generation, and the player goes back for the others.
pub data Round { generation: Generation, number: Int } where 1 <= number <= rounds_per_home

// The round that the next pair belongs to, or the last generation's first if there are no more.
pub fn Family.round(self) -> Round {
  claim result.generation == (@visiting else @generation())
  claim (result.number > 1) == (@visiting is not none)
  claim if @has_pairs_left() {
    result.number == @answers_in_home(result.generation).size / 8 + 1
  }

  generation = @visiting else return Round { generation: @generation(), number: 1 }
  Round { generation, number: @answers_in_home(generation).size / pairs_per_round + 1 }
}

pub fn Family.answers_in_round(self, round: Round) -> List<Answer> {
  eight_of(@answers_in_home(round.generation), round.number)
}

// The family's own 48 pairs may all be done while a visit still has some.
pub fn Family.has_pairs_left(self) -> Bool {
  @first_round_answers.size < pair_count or @visiting is not none
}

pub fn Family.is_between_rounds(self) -> Bool {
  @first_round_answers.size % pairs_per_round == 0 and @visiting is none
}

fn Family.is_full(self, generation: Generation) -> Bool {
  @answers_in_home(generation).size == rounds_per_home * pairs_per_round
}

pub fn Family.can_go_back(self, generation: Generation) -> Bool {
  claim result
    == (@visiting is none
      and @first_round_answers.size % 8 == 0
      and 8 <= @answers_in_home(generation).size < 32)

  @is_between_rounds()
    and generation * pairs_per_round <= @first_round_answers.size
    and not @is_full(generation)
}

pub fn Family.homes_to_go_back_to(self) -> List<Generation> {
  claim every generation: Generation { result.has(generation) == @can_go_back(generation) }

  generations.filter(generation => @can_go_back(generation))
}

// Starts a visit, unless the game has moved on since it was offered.
pub fn Family.go_back(edit self, generation: Generation) -> Bool {
  claim result == old @can_go_back(generation)
  claim self == if result { Family { ..old self, visiting: generation } } else { old self }

  if not @can_go_back(generation) { return false }
  @visiting = generation
  true
}

// Ends a visit early. The next one to that home takes up its round where this one stopped.
pub fn Family.leave(edit self) {
  claim self == Family { ..old self, visiting: none }

  @visiting = none
}
