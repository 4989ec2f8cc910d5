test "each generation asks about every angle, in an order of its own" {
  var family = Family(5)
  for _ in 0..19 { family.answer() }
  (first, second) = (
    family.answers_in_home(1).map(it => it.degrees),
    family.answers_in_home(2).map(it => it.degrees),
  )
  expect first.sorted() == angles and second.sorted() == angles and first != second
  expect family.answers_in_home(3).map(it => it.ms) == [1016, 1017, 1018]
  expect family.answers_in_home(4).is_empty()
}

test "a pair that's put away doesn't come back, and about half of all pairs are mirrors" {
  var family = Family(5)
  var pairs = List<Pair>()
  for _ in 0..200 { pairs.push(family.ask().pair) }
  expect Set.of(pairs.map(it => it.left.pose.parts[0].bits())).size == 200
  expect 80 <= pairs.count(it => it.kind == :mirror) <= 120
}

test "pairs are dealt at the angle that's due" {
  var family = Family(3)
  for _ in 0..40 { family.answer() }
  for _ in 0..8 {
    var dealt = family.ask().pair
    while dealt.kind != :same { dealt = family.ask().pair }
    expect dealt.degrees() == family.next_angle()
    family.answer()
  }
}

// The test of chance takes it that a guesser is right half of the time.
test "no habit of guessing does better than a coin" {
  set_time_limit(120s)
  var kinds = List<Kind>()
  for seed in 0..50 {
    var family = Family(u32(seed))
    while family.has_pairs_left() {
      kinds.push(family.ask().pair.kind)
      family.answer()
    }
  }

  // Of 2,400 tosses, a coin gets 1,200 with a standard deviation of 24.5.
  expect 1125 <= kinds.count(kind => kind == :mirror) <= 1275

  // It's no use to copy a recent pair's kind, or that of this pair in the last game.
  for back in [1, 2, 8, 48] {
    repeats = List.filled_by(2400, i => kinds[i] == kinds[(i + 2400 - back) % 2400])
    expect 1125 <= repeats.count(it => it) <= 1275
  }
}

test "each family has its own order of angles" {
  expect Set.of(List.filled_by(50, seed => Family(u32(seed)).next_angle())).size == 8
}
