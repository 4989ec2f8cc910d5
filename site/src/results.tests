import random

import ./family { give }
import ./pair { Kind }
import ./slow_models { lapses_by_hand, mean_of, parallel_lines }
import ./speed_range
import ./trend { Trend }

// Each home is slower than the last, and one answer in eight or so is far slower than the rest.
test "a whole game's lapses, speeds and counts agree with a model that takes each home alone" (
  seed: u32,
  count: u8,
) {
  var rng = random.new(seed), homes = List.filled(6, List<Answer>()), family = Family(5)
  for _ in 0..count {
    _ = family.go_back(rng.below(6) + 1)
    if not family.has_pairs_left() { continue }
    home = family.round().generation
    degrees = rng.below(181)
    given = Answer {
      kind: if rng.chance(0.1) { none } else if rng.chance(0.5) { :same } else { :mirror },
      degrees,
      ms: if rng.chance(0.12) { rng.below(45_001) } else { home * (500 + 15 * degrees) },
      is_correct: rng.chance(0.9),
    }

    homes[home - 1].push(given)
    give(edit family, given)
  }

  var fitted = List.filled(6, List<Answer>())
  for i, home in homes {
    lapses = lapses_by_hand(home)
    expect judged_in(family, i + 1).map(it => it.is_lapse) == lapses
    for at, answer in home {
      if answer.is_correct and answer.kind != :mirror and not lapses[at] { fitted[i].push(answer) }
    }

    expect matches_in(family, i + 1) == fitted[i].size
    if reading_in(family, i + 1) is :measured(found) { expect found == fit_of([fitted[i]]) }
  }

  if reading(family) is :measured(found) { expect found == fit_of(fitted) }
}

fn fit_of(homes: [List<Answer>]) -> Trend? {
  trend.fit(homes.map(home => home.map(it => (Int(it.degrees), Int(it.ms)))))
}

// Each home has its own time to see and press, and its own share of matching pairs. No answer is a
// lapse, since none takes over 10 s.
test "the whole game's speed is the slope that parallel lines through its homes share" (
  seed: u32,
  count: u8,
) {
  var rng = random.new(seed), fitted = List.filled(6, List<Answer>()), family = Family(5)
  starts = List.filled_by(6, _ => rng.below(4000))
  shares = List.filled_by(6, _ => rng.float().powi(2))
  for _ in 0..8 + Int(count) {
    _ = family.go_back(rng.below(6) + 1)
    if not family.has_pairs_left() { continue }
    (home, degrees) = (family.round().generation - 1, rng.below(181))
    kind = if rng.chance(shares[home]) { Kind.same } else { Kind.mirror }
    ms = starts[home] + 15 * degrees + rng.below(3000)
    given = Answer { kind, degrees, ms, is_correct: true }
    give(edit family, given)
    if kind == :same { fitted[home].push(given) }
  }

  all = fitted.flat_map(it => it)
  if parallel_lines(fitted) is some(lines) and lines.slope > lines.error {
    :measured(found) = reading(family) else panic("this slope is greater than its error")
    expect found.line.slope.is_near(lines.slope, 1e-6) and found.count == all.size
    expect found.line.at(mean_of(all).x).is_near(mean_of(all).y, 1e-6)
    expect F64(speed.degrees_per_second(found)).is_near(1000.0 / lines.slope, 0.5001)
    expect speed.is_rough(found) == (all.size < 7 or 3.0 * lines.error > lines.slope)
    range = speed_range.of(found)
    expect F64(range.low).is_near(1000.0 / (lines.slope + lines.error), 0.5001)
    expect F64(range.high).is_near(1000.0 / (lines.slope - lines.error), 0.5001)
  } else {
    expect reading(family) == if all.size < 3 { Reading.too_few_matches } else { Reading.no_rise }
  }
}
