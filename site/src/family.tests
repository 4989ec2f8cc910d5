fn Family.answer(edit self) {
  @record(Answer { degrees: @next_angle(), ms: 1000 + @answers.size, is_correct: true })
}

test "every eighth answer brings a generation with one more room" {
  var family = Family(5)
  for number in 0..48 {
    expect not family.is_finished()
    expect family.deal().left.burrow.rooms.size == 5 + number / 8
    family.answer()
  }

  expect family.is_finished() and family.generation() == 6
  family.answer()
  expect family.answers.size == 48
}

test "each generation asks about every angle, in an order of its own" {
  var family = Family(5)
  for _ in 0..19 { family.answer() }
  (first, second) =
    (family.answers_in(1).map(it => it.degrees), family.answers_in(2).map(it => it.degrees))
  expect first.sorted() == angles and second.sorted() == angles and first != second
  expect family.answers_in(3).map(it => it.ms) == [1016, 1017, 1018]
  expect family.answers_in(4).is_empty()
}

test "a pair that's put away doesn't come back, and about half of all pairs are mirrors" {
  var family = Family(5)
  var pairs = List<Pair>()
  for _ in 0..200 { pairs.push(family.deal()) }
  expect Set.of(pairs.map(it => it.left.pose.parts[0].bits())).size == 200
  expect 80 <= pairs.count(it => it.kind == :mirror) <= 120
}

test "a save reads back as it was, unless it has more answers than a game" {
  var family = Family(5)
  for _ in 0..48 { family.answer() }
  _ = family.deal()
  saved = json.encode(family)
  expect json.try_decode<Family>(saved) == family
  one_more = saved.replace("[", `[{"degrees":20,"ms":1000,"is_correct":true},`)
  expect json.try_decode<Family>(one_more) is none
}

test "pairs are dealt at the angle that's due" {
  var family = Family(3)
  for _ in 0..40 { family.answer() }
  for _ in 0..8 {
    var dealt = family.deal()
    while dealt.kind != :same { dealt = family.deal() }
    expect dealt.degrees() == family.next_angle()
    family.answer()
  }
}
