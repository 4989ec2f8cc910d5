// A game of mental rotation, played with plaster casts of badger burrows.
import icons { Icon }
import widgets/dialog
import widgets/shortcuts { Command }

import ./example
import ./game
import ./going_back { GoingBack }
import ./notebook { Notebook }
import ./progress { Progress }
import ./prompt { Prompt }
import ./save
import ./scenery { Scenery }
import ./stage { Stage }
import ./staging { Scene }

// The whole page keeps to the ways of saving that save.stet gives, and explains.
claim before save.forget_answers() { dialog.confirm returned true }

claim never uses Storage.set except [
  save.deal,
  save.record,
  save.start_visit,
  save.leave,
  save.forget_answers,
  save.recover,
  save.write_backup,
]

type Shortcut = same | mirror | pause | go_on

const commands: List<Command<Shortcut>> = [
  Command { id: Shortcut.same, label: "Same", keys: "s" },
  Command { id: Shortcut.mirror, label: "Mirror", keys: "m" },
  Command { id: Shortcut.pause, label: "Pause", keys: "escape" },
  Command { id: Shortcut.go_on, label: "Go on", keys: "space" },
]

var listener = shortcuts.Listener()

fn press_key(event: KeyEvent) {
  // The focus may move while Space is held, and its repeats mustn't press the next button.
  if event.key == " " and event.repeat { event.prevent_default() }

  // Space belongs to whichever control has the focus.
  if event.key == " " and not event.target_is_self { return }
  shortcut = @listener.press(event, commands) else return

  // A key that's held down from the last pair mustn't answer this one.
  if event.repeat { return }
  match shortcut {
    :same => game.answer(:same, event.time_stamp)
    :mirror => game.answer(:mirror, event.time_stamp)
    :pause => game.pause()
    :go_on => game.go_on()
  }
}

live scene: Scene = match game.phase {
  :asking(asked, _) => :question(asked.pair)
  :settling(asked, _) => :settling(asked.pair)
  :hanging_up => :empty
  :resting(_) => match game.resting_screen {
    :opening => example.scene
    :new_room | :closing => :showcase(game.badgers.home(game.generation))
    :paused => :empty
  }
}

live caption: Text = match @scene {
  :settling(pair) if pair.kind == :mirror =>
    "Blue and orange rooms have no match. Drag to look around."
  :settling(_) | :showcase(_) => "Drag to look around."
  :empty | :question(_) => ""
}

// The clock is about to start, so the player mustn't have to scroll to see or to answer.
task bring_question_into_view {
  run while game.phase is :hanging_up

  await next_draw()
  Window.scroll_into_view("buttons")
  Window.scroll_into_view("casts")
}

view Page() {
  if save.is_open { <Game/> }
}

view Game() {
  <main class="dark" on.keydown={press_key(event)}>
    <Header/>
    <section class="dig" aria-label="The casts">
      <Stage scene={@scene} on.keydown.space.prevent={game.go_on()}>
        <Scenery generation={game.generation}/>
        <p class="caption">
          if example.is_playing { {example.caption} } else { {@caption} }
        </p>
      </Stage>
      <Progress round={game.round} answers={game.badgers.answers_in_round(game.round)}/>
      <Prompt/>
      <GoingBack/>
    </section>
    <Notebook key={game.badgers.seed} badgers={game.badgers}/>
    <dialog.ConfirmDialog/>
  </main>
}

view Header() {
  <header>
    <h1>"Same Burrow " <em>"or"</em> " Mirror"</h1>
    <button
      class="ghost"
      aria-label="Pause"
      disabled={game.phase is :resting(_) | :settling(_, _)}
      on.click={game.pause()}
    >
      <Icon name={icons.pause}/><span class="wide-only">"Pause"</span>
    </button>
    <button
      class="ghost"
      aria-label="New family"
      disabled={game.badgers.first_round_answers.is_empty()}
      on.click={game.start_over()}
    >
      <Icon name={icons.rotate_ccw}/><span class="wide-only">"New family"</span>
    </button>
  </header>
}
