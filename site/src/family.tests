fn Family.ask(edit self) -> Question { @deal() else panic("the game has pairs left") }

// Moves the game on without the work of dealing a pair.
fn Family.answer(edit self) {
  @keep(Answer {
    kind: :same,
    degrees: @next_angle(),
    ms: 1000 + @all_answers().size,
    is_correct: true,
  })
}

// Lets other modules' tests give any answer at all, with no pair dealt.
pub fn give(edit family: Family, given: Answer) { family.keep(given) }

test "every eighth answer brings a generation with one more room" {
  var family = Family(5)
  for number in 0..48 {
    expect family.has_pairs_left()
    asked = family.ask()
    expect asked.pair.left.burrow.rooms.size == 5 + number / 8
    expect family.record(asked, :same, 1000) is not none
    expect family.record(asked, :same, 1000) is none
  }

  expect not family.has_pairs_left() and family.generation() == 6
  expect family.deal() is none and family.first_round_answers.size == 48
}

test "each generation asks about every angle, in an order of its own" {
  var family = Family(5)
  for _ in 0..19 { family.answer() }
  (first, second) = (
    family.answers_in_home(1).map(it => it.degrees),
    family.answers_in_home(2).map(it => it.degrees),
  )
  expect first.sorted() == angles and second.sorted() == angles and first != second
  expect family.answers_in_home(3).map(it => it.ms) == [1016, 1017, 1018]
  expect family.answers_in_home(4).is_empty()
}

test "a pair that's put away doesn't come back, and about half of all pairs are mirrors" {
  var family = Family(5)
  var pairs = List<Pair>()
  for _ in 0..200 { pairs.push(family.ask().pair) }
  expect Set.of(pairs.map(it => it.left.pose.parts[0].bits())).size == 200
  expect 80 <= pairs.count(it => it.kind == :mirror) <= 120
}

test "a save reads back as it was, unless it has more answers than a game" {
  var family = Family(5)
  _ = family.ask()
  for _ in 0..48 { family.answer() }
  saved = json.encode(family)
  expect json.try_decode<Family>(saved) == family
  one_more = saved.replace("[", `[{"degrees":20,"ms":1000,"is_correct":true},`)
  expect json.try_decode<Family>(one_more) is none
}

test "pairs are dealt at the angle that's due" {
  var family = Family(3)
  for _ in 0..40 { family.answer() }
  for _ in 0..8 {
    var dealt = family.ask().pair
    while dealt.kind != :same { dealt = family.ask().pair }
    expect dealt.degrees() == family.next_angle()
    family.answer()
  }
}

// The test of chance takes it that a guesser is right half of the time.
test "no habit of guessing does better than a coin" {
  set_time_limit(120s)
  var kinds = List<Kind>()
  for seed in 0..50 {
    var family = Family(u32(seed))
    while family.has_pairs_left() {
      kinds.push(family.ask().pair.kind)
      family.answer()
    }
  }

  // Of 2,400 tosses, a coin gets 1,200 with a standard deviation of 24.5.
  expect 1125 <= kinds.count(kind => kind == :mirror) <= 1275

  // It's no use to copy a recent pair's kind, or that of this pair in the last game.
  for back in [1, 2, 8, 48] {
    repeats = List.filled_by(2400, i => kinds[i] == kinds[(i + 2400 - back) % 2400])
    expect 1125 <= repeats.count(it => it) <= 1275
  }
}

test "each family has its own order of angles" {
  expect Set.of(List.filled_by(50, seed => Family(u32(seed)).next_angle())).size == 8
}

fn after(count: Int, seed: u32 = 5) -> Family {
  var family = Family(seed)
  for _ in 0..count { family.answer() }
  family
}

test "going back is offered between rounds, for the homes whose first round is done" {
  expect after(each(0, 7, 9, 17, 47)).homes_to_go_back_to().is_empty()
  expect after(16).homes_to_go_back_to() == [1, 2]
    and after(48).homes_to_go_back_to() == [1, 2, 3, 4, 5, 6]
  var family = after(16)
  expect not family.go_back(3) and family == after(16)
  expect family.go_back(1) and family.homes_to_go_back_to().is_empty() and not family.go_back(2)
}

test "a home takes three more rounds, each at every angle in an order of its own, and is then full" {
  var family = after(48)
  var orders = Set.of([family.answers_in_home(3).map(it => it.degrees)])
  for number in 2..=4 {
    round = Round { generation: 3, number }
    expect family.go_back(3)
    for _ in 0..8 {
      expect family.round() == round and family.ask().pair.left.burrow == family.home(3)
      family.answer()
    }

    order = family.answers_in_round(round).map(it => it.degrees)
    expect not family.has_pairs_left() and order.sorted() == angles
    orders.add(order)
  }

  expect orders.size == 4 and family.first_round_answers == after(48).first_round_answers
  expect family.answers_in_home(3).size == 32 and family.homes_to_go_back_to() == [1, 2, 4, 5, 6]
}

test "a round that was left is finished by the next visit, with the angles that it lacks" {
  done = each(0..8)
  var family = after(16)
  expect family.go_back(2)
  for _ in 0..done { family.answer() }
  family.leave()

  // Other play comes between the two visits.
  for _ in 0..8 { family.answer() }
  expect family.go_back(1)
  for _ in 0..3 { family.answer() }
  family.leave()

  expect family.go_back(2)
  for _ in done..8 { family.answer() }
  expect family.is_between_rounds() and family.generation() == 4
  expect family.answers_in_home(2)[8..].map(it => it.degrees).sorted() == angles
}

test "a game that was saved before going back opens as it was, with the same angles to come" {
  var family = json.try_decode<Family>(`{"seed":12,"answers":[],"pairs_dealt":3}`)
    else panic("an old save can be read")
  expect family == Family { seed: 12, pairs_dealt: 3 }
  for _ in 0..16 { family.answer() }
  expect family.first_round_answers.map(it => it.degrees)
    == [40, 100, 120, 20, 60, 140, 80, 160, 120, 160, 140, 100, 40, 80, 60, 20]
}

test "a save isn't read if it has a visit or a later answer that no game could have" {
  (own, generation, count, visiting, is_read) = each(
    (16, 2, 24, "null", true),
    (16, 2, 25, "null", false),
    (16, 3, 1, "null", false),
    (16, 2, 23, "2", true),
    (16, 2, 24, "2", false),
    (16, 2, 0, "3", false),
    (17, 2, 0, "2", false),
  )
  answers = after(own).first_round_answers
  later = json.encode(List.filled(count, LaterAnswer { generation, answer: answers[0] }))
  text =
    "\{\"seed\":5,\"answers\":{json.encode(answers)},\"later\":{later},\"visiting\":{visiting}}"
  expect (json.try_decode<Family>(text) is not none) == is_read
}

type Step = answer(count: u8) | go_back(Generation) | leave | reload

// The model keeps a plain list of times for each home, and a count of the family's own pairs.
test "any mix of play, visits and reloads keeps each answer once, in its own home" (
  steps: List<Step>,
) {
  var family = Family(5), homes = List.filled(6, List<Int>()), own = 0, visited: Int? = none
  for step in steps {
    match step {
      :answer(count) => for _ in 0..count % 17 {
        if own == 48 and visited is none { break }
        home = (visited else own / 8 + 1) - 1
        homes[home].push(1000 + homes.sum(it => it.size))
        if visited is none { own += 1 }
        if homes[home].size % 8 == 0 { visited = none }
        family.answer()
      }
      :go_back(generation) => {
        is_offered = visited is none and own % 8 == 0 and 8 <= homes[generation - 1].size < 32
        if is_offered { visited = generation }
        expect family.go_back(generation) == is_offered
      }
      :leave => {
        visited = none
        family.leave()
      }
      :reload =>
        family = json.try_decode<Family>(json.encode(family)) else panic("a save reads back")
    }

    expect family.visiting == visited and family.first_round_answers.size == own
    expect family.all_answers().map(it => Int(it.ms)).sorted() == homes.flat_map(it => it).sorted()
    for i, times in homes {
      expect family.answers_in_home(i + 1).map(it => Int(it.ms)) == times
    }
  }
}
