// One answer, as it's saved.
import json { Json }

import ./pair { Degrees, Kind }

pub const longest_answer_ms = 45_000

pub type Milliseconds = Int where 0 <= it <= longest_answer_ms

// `kind` is what the pair was, and not what the player said. Answers in older saves have none.
pub data Answer { kind: Kind?, degrees: Degrees, ms: Milliseconds, is_correct: Bool }
pub Answer is Json

pub fn Answer.seconds(self) -> F64 { F64(@ms) / 1000.0 }

// An answer with no kind counts as a matching pair.
pub fn Answer.is_correct_match(self) -> Bool { @is_correct and @kind != :mirror }
