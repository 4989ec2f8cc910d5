// The state of play: which pair is up, and how long the player has been looking at it.
import widgets/dialog

import ./answer { Answer, Milliseconds, longest_answer_ms }
import ./burrow { Generation }
import ./family { Family, Question, Round }
import ./pair { Kind }
import ./save
import ./screen { Screen }

// The stage is empty for this long before each pair, so that both casts appear at once.
const empty_time = 500ms

// Nobody can have seen the casts this soon, so a quicker press is a slip of the finger.
const quickest_answer_ms = 200

// Why the clock isn't running.
pub type Rest = paused | timed_out

// `shown_at` is when the pair first showed, on the clock that frames and events share.
pub type Phase =
  | resting(Rest)
  | hanging_up
  | asking(asked: Question, shown_at: F64?)
  | settling(Question, Answer)

pub var phase = Phase.resting(:paused)

pub live badgers = save.badgers

// The screen that's shown while the phase is `resting`.
pub live resting_screen: Screen = screen.of(@badgers)

// While a round's last pair is settled, the family has already moved on, and the page hasn't.
live shown: Family = if @phase is :settling(asked, _) { asked.game } else { @badgers }

pub live generation: Generation = @shown.generation()
pub live round: Round = @shown.round()

pub fn leave() {
  rest()
  save.leave()
}

pub fn go_on() {
  if @phase is :hanging_up | :asking(_, _) { return }
  has_ended_round = @phase is :settling(_, _) and @badgers.is_between_rounds()
  if has_ended_round or not @badgers.has_pairs_left() { rest() } else { ask() }
}

pub fn go_back(generation: Generation) {
  if save.start_visit(generation) { ask() }
}

action ask() {
  restart if running

  @phase = :hanging_up
  await sleep(empty_time)
  asked = save.deal() else return rest()
  @phase = :asking(asked, none)
  shown_at = await Window.next_frame()
  @phase = :asking(asked, shown_at)

  // Someone who takes this long has probably walked away.
  await sleep(longest_answer_ms * 1ms)
  @phase = :resting(:timed_out)
}

// `time` is the time stamp of the press.
pub fn answer(said: Kind, time: F64) {
  :asking(asked, some(shown_at)) = @phase else return
  elapsed = (time - shown_at).round().to_int_clamped()
  if elapsed < quickest_answer_ms { return }
  ms = Milliseconds.of(elapsed) else return rest(why: :timed_out)

  given = save.record(asked, said, ms) else return rest()
  ask.stop()
  @phase = :settling(asked, given)
}

// Puts away a pair that hasn't been answered, since its time would no longer mean anything.
pub fn pause() {
  if @phase is :hanging_up | :asking(_, _) { rest() }
}

pub action start_over() {
  skip if running

  pause()
  is_sure = await dialog.confirm(
    "Start a new family?",
    detail: "You'll get new burrows, and your answers so far will be forgotten.",
    accept: "Forget and start over",
    is_destructive: true,
  )
  if is_sure {
    rest()
    save.forget_answers()
  }
}

pub fn rest(why: Rest = :paused) {
  ask.stop()
  @phase = :resting(why)
}

task pause_when_hidden {
  loop {
    await Window.wait_for(["visibilitychange"])
    if not Window.is_visible() { pause() }
  }
}
