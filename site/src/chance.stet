// Whether a score is too near what a coin would get to mean anything.
import big { Integer }

// The rule in exact terms. In a long game, 70% is already far more than a coin gets.
pub spec fn could_be_guessing(correct: Int, total: Int) -> Bool {
  10 * correct < 7 * total or (total <= longest_tabled and correct <= best_coin_scores[total])
}

// This uses the normal approximation with a continuity correction, where 2.71 is 1.645 squared.
pub fn is_near_chance(correct: Size, total: Size) -> Bool {
  proved require correct <= total and total > 0
  claim result == could_be_guessing(correct, total)

  lead = correct - (total - correct) - 1
  10 * correct < 7 * total or 100 * lead * lead < 271 * total
}

// That's the longest game, with four rounds in every home.
const longest_tabled = 192

// For each length of game, the best score that a coin reaches more than one time in twenty. Only
// the claims use it.
const best_coin_scores = List.filled_by(longest_tabled + 1, best_coin_score)

fn best_coin_score(total: Int) -> Int {
  // `ways` counts the runs of tosses that get just this score, and `as_good` this score or more.
  var score = total, ways = Integer.from_int(1), as_good = Integer.from_int(1)
  all_runs = Integer.from_int(2).pow(total)
  while as_good.mul_int(20).compare(all_runs) <= 0 {
    ways = ways.mul_int(score).div_rem_floor(Integer.from_int(total - score + 1))?.quotient
      else panic("a score is at most the total")
    as_good = as_good.add(ways)
    score -= 1
  }

  score
}
