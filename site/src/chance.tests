// Each row of Pascal's triangle counts the ways to get each score.
fn next_row(ways: [Integer]) -> List<Integer> {
  zero = Integer.from_int(0)
  List.filled_by(ways.size + 1, i => (ways.get(i - 1) else zero).add(ways.get(i) else zero))
}

test "at any length of game, a coin gets past the test of chance at most one time in twenty" {
  var ways: List<Integer> = [Integer.from_int(1)]
  for total in 1..=192 {
    ways = next_row(ways)
    var passes = Integer.from_int(0), all = Integer.from_int(0)
    for score, count in ways {
      all = all.add(count)
      if not is_near_chance(score, total) { passes = passes.add(count) }
    }

    expect passes.mul_int(20).compare(all) <= 0
  }
}

test "at any length of game, a score is near chance just when it's under 70% or in a coin's reach" {
  var ways: List<Integer> = [Integer.from_int(1)]
  for total in 1..=192 {
    ways = next_row(ways)
    var as_good = Integer.from_int(0)
    for score in reverse 0..=total {
      as_good = as_good.add(ways[score])
      is_in_reach = as_good.mul_int(20).compare(Integer.from_int(1).shl(total)) > 0
      expect is_in_reach == (score <= best_coin_scores[total])
      expect is_near_chance(score, total) == (is_in_reach or 100 * score < 70 * total)
    }
  }
}

test "a coin's best scores are those in a printed table of the sign test" {
  expect [8, 9, 10, 12, 16, 20, 30, 40].map(total => best_coin_scores[total])
    == [6, 7, 8, 9, 11, 14, 19, 25]
}

test is_near_chance {
  6, 8     => true
  7, 8     => false
  8, 10    => true
  9, 10    => false
  14, 20   => true
  15, 20   => false
  27, 40   => true
  28, 40   => false
  33, 48   => true
  34, 48   => false
  34, 49   => true
  35, 50   => false
  11, 16   => true
  12, 16   => false
  134, 192 => true
  135, 192 => false
}
