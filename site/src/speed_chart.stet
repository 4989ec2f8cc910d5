// The chart of each home's speed against its number of rooms.
import widgets/tooltips

import ./burrow { Generation }
import ./family { Family }
import ./results
import ./speed
import ./speed_range
import ./trend { Trend }
import ./wording

// The edges of the plot, in a drawing that's 360 by 270. Its left edge depends on its labels.
const right = 354.0
const top = 30.0
const bottom = 230.0

const speed_steps = 4

data Dot { key generation: Generation, found: Trend }

fn Dot.describe(self) -> Text {
  reading = wording.headline(:measured(@found))
  "{burrow.room_count(@generation)} rooms: {reading}, {speed_range.of(@found).describe()}"
}

fn dots_of(badgers: Family) -> List<Dot> {
  var dots = List<Dot>()
  for generation in burrow.generations {
    if results.reading_in(badgers, generation) is :measured(found) {
      dots.push(Dot { generation, found })
    }
  }

  dots
}

// `step` is the degrees a second from one rule to the next.
data Scale { step: Int }

// Each step is a round number, and the fastest dot has room above it for an arrow.
fn Scale.fitting(dots: [Dot]) -> Scale {
  fastest = dots.map(dot => speed.degrees_per_second(dot.found)).max() else 0
  least = max((115 * fastest).ceil_div(100 * speed_steps), 1)
  var unit = 1
  while least > 10 * unit {
    unit *= if unit == 1 { 5 } else { 10 }
  }

  Scale { step: least.ceil_div(unit) * unit }
}

fn Scale.highest(self) -> Int { @step * speed_steps }

fn Scale.left(self) -> F64 { 12.0 + 8.0 * F64(max(@highest().with_commas().size, 3)) }

fn Scale.x_of(self, generation: Generation) -> F64 {
  @left() + (right - @left()) * (F64(generation) - 0.5) / F64(burrow.generation_count)
}

fn Scale.y_of(self, speed: i128) -> F64 { bottom - (bottom - top) * F64(speed) / F64(@highest()) }

pub view SpeedChart(badgers: Family) {
  var focused: Generation? = none

  live dots = dots_of(badgers)
  live scale = Scale.fitting(@dots)

  <div class="speed-chart">
    <h3 id="speed-chart-title">"Speed as the homes grow"</h3>
    if @dots.is_empty() {
      <p class="why-empty">{why_empty(badgers)}</p>
    } else if @dots.first_where(dot => dot.generation == @focused) is some(dot) {
      // A tooltip doesn't show for a tap, or if the page had to scroll to bring the dot into view.
      <p class="note">{dot.describe()}</p>
    } else {
      <p class="note">
        "A bar is one standard error either way, and is dashed if the speed is rough."
      </p>
    }
    <svg viewBox="0 0 360 270" role="group" aria-labelledby="speed-chart-title">
      <Axes scale={@scale} has_speeds={not @dots.is_empty()}/>
      for dot in @dots {
        <HomeSpeed
          dot={dot}
          scale={@scale}
          on.focus={@focused = dot.generation}
          on.blur={@focused = none}
        />
      }
    </svg>
    <tooltips.Tooltips/>
  </div>
}

view Axes(scale: Scale, has_speeds: Bool) {
  <g aria-hidden="true">
    for i in 0..=speed_steps {
      y = scale.y_of(scale.step * i)
      <line class="rule" x1={scale.left()} x2={right} y1={y} y2={y}/>
      if has_speeds {
        <text class="speed-label" x={scale.left() - 7.0} y={y + 4.0} text-anchor="end">
          {(scale.step * i).with_commas()}
        </text>
      }
    }
    if has_speeds {
      <text x={scale.left() - 7.0} y={top - 16.0} text-anchor="end">"°/s"</text>
    }
    for generation in burrow.generations {
      <text class="rooms" x={scale.x_of(generation)} y={bottom + 17.0} text-anchor="middle">
        "{burrow.room_count(generation)}"
      </text>
    }
    <text x={(scale.left() + right) / 2.0} y={bottom + 35.0} text-anchor="middle">"Rooms"</text>
  </g>
}

view HomeSpeed(dot: Dot, scale: Scale, ...circle) {
  live range = speed_range.of(dot.found)
  live passes_top = @range.high > scale.highest()
  live x = scale.x_of(dot.generation)
  live y = scale.y_of(speed.degrees_per_second(dot.found))
  live low = scale.y_of(@range.low)
  live high = if @passes_top { top } else { scale.y_of(@range.high) }

  <g class="generation-{dot.generation}" class.rough={speed.is_rough(dot.found)}>
    <line class="bar" x1={@x} x2={@x} y1={@low} y2={@high}/>
    <path class="cap" d="M{@x - 7.0} {@low}h14"/>
    if @passes_top {
      <path class="arrow" d="M{@x} {top - 2.0}l6 11h-12Z"/>
    } else {
      <path class="cap" d="M{@x - 7.0} {@high}h14"/>
    }
    <circle class="dot" cx={@x} cy={@y} r="4.2"/>
    // This is larger than the dot, to be easier to point at.
    <circle
      class="target"
      cx={@x}
      cy={@y}
      r="17"
      role="img"
      tabindex="0"
      aria-label={dot.describe()}
      data-tip={dot.describe()}
      ...
    />
  </g>
}

fn why_empty(badgers: Family) -> Text {
  match results.reading(badgers) {
    :too_few => "There's nothing to chart yet, since a home's speed takes at least eight answers."
    :near_chance => "There's nothing to chart while the whole game is near chance."
    else => {
      readings = burrow.generations.map(generation => results.reading_in(badgers, generation))
      var reasons = List<Text>()
      if readings.any(it => it is :too_few_matches) { reasons.push("too few matches") }
      if readings.any(it => it is :no_rise) { reasons.push("no clear slope") }
      if readings.any(it => it is :near_chance) { reasons.push("a score near chance") }
      "There's nothing to chart, since each home that you've played through has {reasons.join(" or ")}."
    }
  }
}
