// Finds the answers that took so long that the player must have looked away.
import ./answer { Answer }

part proofs/lapse

const floor_ms = 10_000
const usual_times = 3

// Whether an answer is a lapse depends on its home's other answers, so this is never saved.
pub data JudgedAnswer { answer: Answer, is_lapse: Bool }

// Speeds and lines come from just these answers.
pub fn JudgedAnswer.is_fitted(self) -> Bool { @answer.is_correct_match() and not @is_lapse }

// Judges all of one home's answers against that home's usual time.
pub fn judge(home: [Answer]) -> List<JudgedAnswer> {
  spec in_order = home
    .filter(it => it.is_correct and it.kind is none | some(:same))
    .map(it => Int(it.ms))
    .sorted()
  claim result.map(it => it.answer) == home
  claim every it in result {
    it.is_lapse == (it.answer.ms > 10_000 and is_over_three_medians(it.answer.ms, in_order))
  }

  // However slow a player is, most of a home's matches are kept, and just its slowest answers go.
  claim if in_order.size > 0 { 2 * result.count(it => it.is_fitted()) > in_order.size }
  claim every lapse in result {
    every kept in result {
      if lapse.is_lapse and not kept.is_lapse { kept.answer.ms < lapse.answer.ms }
    }
  }

  // Mirror pairs and misses have no say in the usual time, or they could move a speed.
  times = home.filter(answer => answer.is_correct_match()).map(answer => Int(answer.ms))
  twice_usual = twice_median(times)
  proof most_are_kept(times, twice_usual)
  proof kept_times_are_the_fitted(home, twice_usual)
  home.map(answer => JudgedAnswer { answer, is_lapse: is_too_slow(answer.ms, twice_usual) })
}

spec fn is_over_three_medians(ms: Int, in_order: [Int]) -> Bool {
  half = in_order.size / 2
  if in_order.size % 2 == 1 {
    ms > 3 * in_order[half]
  } else {
    half > 0 and 2 * ms > 3 * (in_order[half - 1] + in_order[half])
  }
}

fn is_too_slow(ms: Int, twice_usual: Int?) -> Bool {
  twice_usual is some(twice) and ms > floor_ms and 2 * ms > usual_times * twice
}

// The mean of the middle two may end in a half, so this is their sum.
fn twice_median(times: [Int]) -> Int? {
  if times.is_empty() { return none }
  in_order = times.sorted()
  in_order[(times.size - 1) / 2] + in_order[times.size / 2]
}
