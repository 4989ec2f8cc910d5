// The strip that says which generation this is, and how its pairs have gone.
import icons { Icon }

import ./burrow { Generation }
import ./family
import ./speed { Answer }

pub view Progress(generation: Generation, answers: [Answer]) {
  <div class="progress">
    <p>
      <strong>"Generation {generation} of {burrow.generation_count}"</strong>
      " · {burrow.room_count(generation)} rooms"
    </p>
    <ol aria-label="This generation's pairs">
      for i in 0..family.pairs_per_round {
        match answers.get(i)?.is_correct {
          some(true) => <li class="right" aria-label="Right"><Icon name={icons.check}/></li>
          some(false) => <li class="wrong" aria-label="Wrong"><Icon name={icons.x}/></li>
          none => <li aria-label="To come"></li>
        }
      }
    </ol>
  </div>
}
