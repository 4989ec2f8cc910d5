// The graph of answer time against turning angle.
import ./burrow { Generation }
import ./family { Family }
import ./lapse { JudgedAnswer }
import ./results
import ./speed { Reading }

// The edges of the plot, in a drawing that's 360 by 250.
const left = 36.0
const right = 342.0
const top = 10.0
const bottom = 210.0

// The time axis has four steps, each a whole number of seconds.
const time_steps = 4

// One lapse would flatten every other mark, so the axis has no room for them.
fn seconds_per_step(answers: [JudgedAnswer]) -> Int {
  slowest = answers.filter(it => not it.is_lapse).map(it => it.answer.ms).max() else 0
  max(slowest.ceil_div(1000 * time_steps), 1)
}

fn x_of(degrees: Int) -> F64 { left + (right - left) * F64(degrees) / 180.0 }

fn y_of(ms: F64, step: Int) -> F64 { bottom - (bottom - top) * ms / F64(1000 * step * time_steps) }

// Shows the `chosen` generation, or all of them with a line at the slope that they share.
pub view Graph(badgers: Family, chosen: Generation?) {
  live all = results.all_judged(badgers)
  live step = seconds_per_step(@all)

  <svg
    class="graph"
    viewBox="0 0 360 250"
    role="img"
    aria-label="Answer time against turning angle"
  >
    <Axes step={@step}/>
    <clipPath id="plot">
      <rect x={left} y={top} width={right - left} height={bottom - top}/>
    </clipPath>
    for generation in burrow.generations {
      if chosen is none or chosen == generation {
        answers = results.judged_in(badgers, generation)
        <g class="generation-{generation}" class.among-all={chosen is none}>
          <TrendLine
            reading={results.reading_in(badgers, generation)}
            answers={answers}
            step={@step}
          />
          for i, judged in answers key i { <Mark judged={judged} step={@step}/> }
        </g>
      }
    }
    if chosen is none {
      <g class="overall">
        <TrendLine reading={results.reading(badgers)} answers={@all} step={@step}/>
      </g>
    }
  </svg>
  <Key/>
}

// This is outside the drawing, so that it doesn't shrink with it on a phone.
view Key() {
  <p class="key">
    <span>"● matching pair, right"</span>
    <span>"○ mirror pair, right"</span>
    <span>"× wrong"</span>
    <span>"▲ lapse"</span>
  </p>
}

view Axes(step: Int) {
  for i in 0..=time_steps {
    y = y_of(F64(1000 * step * i), step)
    <line class="rule" x1={left} x2={right} y1={y} y2={y}/>
    <text class="time" x={left - 7.0} y={y + 4.0} text-anchor="end">"{step * i} s"</text>
  }
  for i in 0..=4 {
    <text x={x_of(45 * i)} y={bottom + 16.0} text-anchor="middle">"{45 * i}°"</text>
  }
  <text x={x_of(90)} y={bottom + 35.0} text-anchor="middle">"Answer time by turning angle"</text>
}

view Mark(judged: JudgedAnswer, step: Int) {
  live x = x_of(judged.answer.degrees)
  live y = y_of(F64(judged.answer.ms), step)

  if judged.is_lapse {
    <path class="lapse" transform="translate({@x} {top})" d="M0-5L5 4H-5Z">
      <title>{describe(judged)}</title>
    </path>
  } else if judged.answer.is_correct {
    <circle class.ring={not judged.is_fitted()} cx={@x} cy={@y} r="3.6">
      <title>{describe(judged)}</title>
    </circle>
  } else {
    <path class="miss" transform="translate({@x} {@y})" d="M-3-3L3 3M3-3L-3 3">
      <title>{describe(judged)}</title>
    </path>
  }
}

pub fn describe(judged: JudgedAnswer) -> Text {
  answer = judged.answer
  kind = if answer.kind == :mirror { ", mirror" } else { "" }
  note = if answer.is_correct { "" } else { ", wrong" }
  aside = if judged.is_lapse { ", lapse" } else { "" }
  "{answer.degrees}° in {answer.seconds().to_fixed(1)} s{kind}{note}{aside}"
}

// There's a line only when there's a speed, and it spans the angles that it was fitted to.
view TrendLine(reading: Reading, answers: [JudgedAnswer], step: Int) {
  if reading is :measured(found) {
    angles = answers.filter(it => it.is_fitted()).map(it => it.answer.degrees)
    from = angles.min() else panic("a speed comes from fitted answers")
    to = angles.max() else panic("a speed comes from fitted answers")
    <line
      class="trend"
      clip-path="url(#plot)"
      x1={x_of(from)}
      y1={y_of(found.line.at(F64(from)), step)}
      x2={x_of(to)}
      y2={y_of(found.line.at(F64(to)), step)}
    />
  }
}
