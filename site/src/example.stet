// Worked examples, which play on the stage until the player starts.
import random

import ./burrow
import ./game
import ./pair { Kind }
import ./staging { Scene }

pub var scene = Scene.empty

pub live is_playing = game.phase is :resting(_) and game.resting_screen == :opening

pub live caption: Text = match @scene {
  :settling(shown) if shown.kind == :same => "Example: the same burrow. Every room lines up."
  :settling(_) => "Example: mirror images. No turn lines up every room."
  else => "Example: are these the same burrow?"
}

task play {
  run while @is_playing

  home = burrow.homes(4)[0]
  var rng = random.new(2)
  loop {
    for kind in Kind.all {
      shown = pair.deal(home, kind, 70, edit rng)
      @scene = :question(shown)
      if Window.matches_media("(prefers-reduced-motion: reduce)") { return }
      await sleep(3s)
      @scene = :settling(shown)
      await sleep(4.5s)
    }
  }
}
