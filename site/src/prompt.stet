// The words and buttons under the stage.
import widgets/shortcuts { KeyCaps }

import ./answer { Answer, longest_answer_ms }
import ./burrow
import ./family
import ./game
import ./pair { Pair }
import ./save
import ./wording

pub view Prompt() {
  <div class="prompt">
    <div class="words" role="status">
      match game.phase {
        :resting(:paused) => <RestingWords/>
        :resting(:timed_out) => {
          <h2>"Time ran out"</h2>
          <p>
            "That pair was put away after {longest_answer_ms / 1000} seconds, and doesn't count. "
            "You'll get a fresh one when you carry on."
          </p>
        }
        :hanging_up | :asking(_, _) => {
          <h2>"Same burrow, or mirror image?"</h2>
          <p>"Turn one cast in your mind. Be right first, and quick second."</p>
        }
        :settling(asked, answer) => <Verdict pair={asked.pair} answer={answer}/>
      }
    </div>
    <div id="buttons" class="buttons">
      match game.phase {
        :resting(_) => <RestingButtons/>
        :hanging_up | :asking(_, _) => <AnswerButtons/>
        :settling(_, _) => <GoOn label="Next"/>
      }
      if save.has_failed and game.phase is :resting(_) | :settling(_, _) { <Unsaved/> }
    </div>
  </div>
}

// This waits until the clock has stopped, and then goes beside the button that the player needs
// next.
view Unsaved() {
  task bring_into_view {
    restart on game.phase

    await next_draw()
    Window.scroll_into_view("buttons")
  }

  <p class="unsaved" role="alert">"Your changes couldn't be saved on this device."</p>
}

view RestingWords() {
  match game.resting_screen {
    :opening => {
      <h2>"How fast can your mind turn a burrow?"</h2>
      <p>
        "Say whether two plaster casts are the same burrow turned around, or mirror images. "
        "There are {family.pair_count} pairs, and your place is kept."
      </p>
    }
    :new_room => {
      <h2>"Generation {game.generation} has dug a new room"</h2>
      <p>
        "It's the golden one, and it brings the home to {burrow.room_count(game.generation)} rooms."
      </p>
    }
    :paused => {
      <h2>"Paused"</h2>
      <p>"The clock has stopped. You'll get a fresh pair when you carry on."</p>
    }
    :closing => {
      <h2>"The family has finished digging"</h2>
      <p>{wording.closing_sentence(game.badgers)}</p>
    }
  }
}

view RestingButtons() {
  match game.resting_screen {
    :opening => <GoOn label="Start"/>
    :new_room | :paused => {
      <GoOn label="Carry on"/>
      if game.badgers.visiting is not none { <button on.click={game.leave()}>"Leave"</button> }
    }
    :closing => {
      <CopyResult/>
      <button on.click={game.start_over()}>"Play again"</button>
    }
  }
}

view CopyResult() {
  var label = "Copy my result"

  fn copy_result() {
    text = "Same Burrow or Mirror: {wording.closing_sentence(game.badgers)}"
    @label = if await Clipboard.write(text) { "Copied" } else { "Couldn't copy" }
  }

  <button class="primary" aria-live="polite" on.click={await copy_result()}>{@label}</button>
}

view GoOn(label: Str) {
  <button class="primary" aria-label={label} autofocus on.click={game.go_on()}>
    {label} <KeyCaps keys="space"/>
  </button>
}

view AnswerButtons() {
  live is_early = game.phase is :hanging_up

  <button aria-label="Same" disabled={@is_early} on.click={game.answer(:same, event.time_stamp)}>
    "Same" <KeyCaps keys="s"/>
  </button>
  <button
    aria-label="Mirror"
    disabled={@is_early}
    on.click={game.answer(:mirror, event.time_stamp)}
  >
    "Mirror" <KeyCaps keys="m"/>
  </button>
}

view Verdict(pair: Pair, answer: Answer) {
  live matches = pair.right_matches()

  <h2 class={if answer.is_correct { "right" } else { "wrong" }}>
    if answer.is_correct { "Yes, " } else { "No, " }
    if pair.kind == :same { "it's the same burrow" } else { "they're mirror images" }
  </h2>
  <p>
    "You took {answer.seconds().to_fixed(1)} s. After a turn of {answer.degrees}°, "
    if pair.kind == :same {
      "all {@matches.size} rooms line up."
    } else {
      "only {@matches.count(it => it)} of the {@matches.size} rooms line up."
    }
  </p>
}
