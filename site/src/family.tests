fn Family.ask(edit self) -> Question { @deal() else panic("the game has pairs left") }

// Moves the game on without the work of dealing a pair.
fn Family.answer(edit self) {
  @keep(Answer {
    kind: :same,
    degrees: @next_angle(),
    ms: 1000 + @all_answers().size,
    is_correct: true,
  })
}

fn after(count: Int, seed: u32 = 5) -> Family {
  var family = Family(seed)
  for _ in 0..count { family.answer() }
  family
}

// Lets other modules' tests give any answer at all, with no pair dealt.
pub fn give(edit family: Family, given: Answer) { family.keep(given) }

test "every eighth answer brings a generation with one more room" {
  var family = Family(5)
  for number in 0..48 {
    expect family.has_pairs_left()
    asked = family.ask()
    expect asked.pair.left.burrow.rooms.size == 5 + number / 8
    expect family.record(asked, :same, 1000) is not none
    expect family.record(asked, :same, 1000) is none
  }

  expect not family.has_pairs_left() and family.generation() == 6
  expect family.deal() is none and family.first_round_answers.size == 48
}

test "a save reads back as it was, unless it has more answers than a game" {
  var family = Family(5)
  _ = family.ask()
  for _ in 0..48 { family.answer() }
  saved = json.encode(family)
  expect json.try_decode<Family>(saved) == family
  one_more = saved.replace("[", `[{"degrees":20,"ms":1000,"is_correct":true},`)
  expect json.try_decode<Family>(one_more) is none
}

test "a game that was saved before going back opens as it was, with the same angles to come" {
  var family = json.try_decode<Family>(`{"seed":12,"answers":[],"pairs_dealt":3}`)
    else panic("an old save can be read")
  expect family == Family { seed: 12, pairs_dealt: 3 }
  for _ in 0..16 { family.answer() }
  expect family.first_round_answers.map(it => it.degrees)
    == [40, 100, 120, 20, 60, 140, 80, 160, 120, 160, 140, 100, 40, 80, 60, 20]
}

test "a save isn't read if it has a visit or a later answer that no game could have" {
  (own, generation, count, visiting, is_read) = each(
    (16, 2, 24, "null", true),
    (16, 2, 25, "null", false),
    (16, 3, 1, "null", false),
    (16, 2, 23, "2", true),
    (16, 2, 24, "2", false),
    (16, 2, 0, "3", false),
    (17, 2, 0, "2", false),
  )
  answers = after(own).first_round_answers
  later = json.encode(List.filled(count, LaterAnswer { generation, answer: answers[0] }))
  text =
    "\{\"seed\":5,\"answers\":{json.encode(answers)},\"later\":{later},\"visiting\":{visiting}}"
  expect (json.try_decode<Family>(text) is not none) == is_read
}
