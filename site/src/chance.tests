test "at any length of game, a coin gets past the test of chance at most one time in twenty" {
  // Each row of Pascal's triangle counts the ways to get each score.
  var ways: List<Int> = [1]
  for total in 1..=48 {
    ways =
      List.filled_by(total + 1, score => (ways.get(score - 1) else 0) + (ways.get(score) else 0))
    var passes = 0
    for score, count in ways {
      if not is_near_chance(score, total) { passes += count }
    }

    expect 20 * passes <= ways.sum()
  }
}

test "a coin's best scores are those in a printed table of the sign test" {
  expect [8, 9, 10, 12, 16, 20, 30, 40].map(total => best_coin_scores[total])
    == [6, 7, 8, 9, 11, 14, 19, 25]
}

test is_near_chance {
  6, 8   => true
  7, 8   => false
  8, 10  => true
  9, 10  => false
  14, 20 => true
  15, 20 => false
  27, 40 => true
  28, 40 => false
  33, 48 => true
  34, 48 => false
}
