// Slow, plain models that tests compare the game with. They share no code with what they check, so
// that one slip can't change both.
import vectors { Vec2, vec2 }

import ./answer { Answer }

// A slow model of which of a home's answers are lapses. It finds the median without sorting, by
// dropping the quickest and the slowest time until just one or two are left.
pub fn lapses_by_hand(home: [Answer]) -> List<Bool> {
  var times = home.filter(it => it.is_correct and it.kind != :mirror).map(it => Int(it.ms))
  if times.is_empty() { return home.map(_ => false) }
  while times.size > 2 {
    for extreme in [times.min(), times.max()] {
      _ = times.remove(times.find_where(it => it == extreme) else panic("it came from the list"))
    }
  }

  usual = F64(times.sum()) / F64(times.size)
  home.map(it => it.ms > 10_000 and F64(it.ms) > 3.0 * usual)
}

// A slow model of the whole game's line, which measures each answer from its own home's means.
pub data ParallelLines { slope: F64, error: F64 }

pub fn parallel_lines(homes: [List<Answer>]) -> ParallelLines? {
  var offsets = List<Vec2<F64>>()
  for home in homes {
    for answer in home { offsets.push(point_of(answer) - mean_of(home)) }
  }

  freedom = offsets.size - homes.count(home => not home.is_empty()) - 1
  if freedom < 1 or offsets.all(it => it.x == 0.0) { return none }
  width = offsets.sum(it => it.x * it.x)
  slope = offsets.sum(it => it.x * it.y) / width
  squares = offsets.sum(it => (it.y - slope * it.x).powi(2))
  ParallelLines { slope, error: (squares / F64(freedom) / width).sqrt() }
}

fn point_of(answer: Answer) -> Vec2<F64> { vec2(F64(answer.degrees), F64(answer.ms)) }

pub fn mean_of(answers: [Answer]) -> Vec2<F64> {
  vec2(F64(answers.sum(it => Int(it.degrees))), F64(answers.sum(it => Int(it.ms))))
    / F64(answers.size)
}
