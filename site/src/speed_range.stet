// How far a speed may be out: the speeds at its slope plus and minus one standard error.
import big { Integer }

import ./trend { Trend }

// A slope that only just beats its error has a high end that's too large for an Int.
pub data SpeedRange { low: i128, high: i128 }

pub fn of(found: Trend) -> SpeedRange {
  // Otherwise the slope less its error isn't a rise, and has no speed.
  require found.freedom >= 1 and found.xx > 0 and found.xy > 0
  require found.scaled_slope_squared() > found.scaled_error_squared()
  claim is_nearest(found, 1, result.low) and is_nearest(found, -1, result.high)

  SpeedRange { low: nearest_speed(found, 1), high: nearest_speed(found, -1) }
}

pub fn SpeedRange.describe(self) -> Text { "{with_commas(@low)} to {with_commas(@high)}°/s" }

fn with_commas(n: i128) -> Text {
  if n < 1000 { "{n}" } else { "{with_commas(n / 1000)},{Int(n % 1000).zero_pad(3)}" }
}

// Whether `speed` is the nearest whole number to the speed at the slope plus that many errors.
spec fn is_nearest(found: Trend, errors: Int, speed: Int) -> Bool {
  (speed == 0 or (speed > 0 and is_at_least(found, errors, 2 * speed - 1)))
    and not is_at_least(found, errors, 2 * speed + 1)
}

// That speed is 1000 xx / (xy + errors * s), where s is the root of (xx yy - xy²) / freedom. So
// it's at least `halves` / 2 when `gap` is at least halves * errors * s. Squaring both sides, and
// keeping their signs, gets rid of the root.
spec fn is_at_least(found: Trend, errors: Int, halves: Int) -> Bool {
  gap = 2000 * found.xx - halves * found.xy
  found.freedom * gap * gap.abs()
    >= errors * errors.abs() * halves * halves * (found.xx * found.yy - found.xy * found.xy)
}

// This searches in whole numbers, since floats lose the high end when the error nears the slope.
fn nearest_speed(found: Trend, errors: Int) -> i128 {
  claim is_nearest(found, errors, result)

  var reached: i128 = 0, missed: i128 = 1
  while rounds_to_at_least(found, errors, missed) {
    invariant 0 <= reached < missed
      and (reached == 0 or is_at_least(found, errors, 2 * reached - 1))

    reached = missed
    missed *= 2
  }

  while missed - reached > 1 {
    invariant 0 <= reached < missed
      and (reached == 0 or is_at_least(found, errors, 2 * reached - 1))
    invariant not is_at_least(found, errors, 2 * missed - 1)

    middle = (reached + missed) / 2
    if rounds_to_at_least(found, errors, middle) { reached = middle } else { missed = middle }
  }

  reached
}

fn rounds_to_at_least(found: Trend, errors: Int, speed: i128) -> Bool {
  claim result == is_at_least(found, errors, 2 * speed - 1)

  halves = Integer.from_i128(2 * speed - 1)
  gap = Integer.from_int(2000 * found.xx).sub(halves.mul_int(found.xy))
  lead = gap.mul_int(found.freedom).mul(gap.abs())
  margin = halves.mul_int(errors * errors.abs())
    .mul(halves)
    .mul(Integer.from_i128(found.scaled_error_squared()))
  prove gap.value() == 2000 * found.xx - (2 * speed - 1) * found.xy
  prove lead.value() == found.freedom * gap.value() * gap.value().abs()
  prove margin.value()
    == errors * errors.abs() * (2 * speed - 1) * (2 * speed - 1)
      * (found.xx * found.yy - found.xy * found.xy)
  lead.compare(margin) >= 0
}
