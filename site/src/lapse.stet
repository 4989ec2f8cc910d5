// Finds the answers that took so long that the player must have looked away.
import ./speed { Answer, JudgedAnswer }

const floor_ms = 10_000
const usual_times = 3

// Judges all of one home's answers against that home's usual time.
pub fn judge(home: [Answer]) -> List<JudgedAnswer> {
  // Mirror pairs and misses have no say in the usual time, or they could move a speed.
  times = home.filter(answer => answer.is_correct_match()).map(answer => Int(answer.ms))
  twice_usual = twice_median(times)
  home.map(answer => JudgedAnswer { answer, is_lapse: is_too_slow(answer.ms, twice_usual) })
}

fn is_too_slow(ms: Int, twice_usual: Int?) -> Bool {
  twice_usual is some(twice) and ms > floor_ms and 2 * ms > usual_times * twice
}

// The mean of the middle two may end in a half, so this is their sum.
fn twice_median(times: [Int]) -> Int? {
  if times.is_empty() { return none }
  in_order = times.sorted()
  in_order[(times.size - 1) / 2] + in_order[times.size / 2]
}
