test "going back is offered between rounds, for the homes whose first round is done" {
  expect after(each(0, 7, 9, 17, 47)).homes_to_go_back_to().is_empty()
  expect after(16).homes_to_go_back_to() == [1, 2]
    and after(48).homes_to_go_back_to() == [1, 2, 3, 4, 5, 6]
  var family = after(16)
  expect not family.go_back(3) and family == after(16)
  expect family.go_back(1) and family.homes_to_go_back_to().is_empty() and not family.go_back(2)
}

test "a home takes three more rounds, each at every angle in an order of its own, and is then full" {
  var family = after(48)
  var orders = Set.of([family.answers_in_home(3).map(it => it.degrees)])
  for number in 2..=4 {
    round = Round { generation: 3, number }
    expect family.go_back(3)
    for _ in 0..8 {
      expect family.round() == round and family.ask().pair.left.burrow == family.home(3)
      family.answer()
    }

    order = family.answers_in_round(round).map(it => it.degrees)
    expect not family.has_pairs_left() and order.sorted() == angles
    orders.add(order)
  }

  expect orders.size == 4 and family.first_round_answers == after(48).first_round_answers
  expect family.answers_in_home(3).size == 32 and family.homes_to_go_back_to() == [1, 2, 4, 5, 6]
}

test "a round that was left is finished by the next visit, with the angles that it lacks" {
  done = each(0..8)
  var family = after(16)
  expect family.go_back(2)
  for _ in 0..done { family.answer() }
  family.leave()

  // Other play comes between the two visits.
  for _ in 0..8 { family.answer() }
  expect family.go_back(1)
  for _ in 0..3 { family.answer() }
  family.leave()

  expect family.go_back(2)
  for _ in done..8 { family.answer() }
  expect family.is_between_rounds() and family.generation() == 4
  expect family.answers_in_home(2)[8..].map(it => it.degrees).sorted() == angles
}

type Step = answer(count: u8) | go_back(Generation) | leave | reload

// The model keeps a plain list of times for each home, and a count of the family's own pairs.
test "any mix of play, visits and reloads keeps each answer once, in its own home" (
  steps: List<Step>,
) {
  var family = Family(5), homes = List.filled(6, List<Int>()), own = 0, visited: Int? = none
  for step in steps {
    match step {
      :answer(count) => for _ in 0..count % 17 {
        if own == 48 and visited is none { break }
        home = (visited else own / 8 + 1) - 1
        homes[home].push(1000 + homes.sum(it => it.size))
        if visited is none { own += 1 }
        if homes[home].size % 8 == 0 { visited = none }
        family.answer()
      }
      :go_back(generation) => {
        is_offered = visited is none and own % 8 == 0 and 8 <= homes[generation - 1].size < 32
        if is_offered { visited = generation }
        expect family.go_back(generation) == is_offered
      }
      :leave => {
        visited = none
        family.leave()
      }
      :reload =>
        family = json.try_decode<Family>(json.encode(family)) else panic("a save reads back")
    }

    expect family.visiting == visited and family.first_round_answers.size == own
    expect family.all_answers().map(it => Int(it.ms)).sorted() == homes.flat_map(it => it).sorted()
    for i, times in homes {
      expect family.answers_in_home(i + 1).map(it => Int(it.ms)) == times
    }
  }
}
