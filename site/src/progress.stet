// The strip that says which round this is, and how its pairs have gone.
import icons { Icon }

import ./answer { Answer }
import ./burrow
import ./family { Round }

pub view Progress(round: Round, answers: [Answer]) {
  live rooms = burrow.room_count(round.generation)

  <div class="progress">
    <p>
      if round.number == 1 {
        <strong>"Generation {round.generation} of {burrow.generation_count}"</strong>
        " · {@rooms} rooms"
      } else {
        <strong>"Back with {@rooms} rooms"</strong>
        " · round {round.number} of {family.rounds_per_home}"
      }
    </p>
    <ol aria-label="This round's pairs">
      for i in 0..family.pairs_per_round {
        match answers.get(i)?.is_correct {
          some(true) => <li class="right" aria-label="Right"><Icon name={icons.check}/></li>
          some(false) => <li class="wrong" aria-label="Wrong"><Icon name={icons.x}/></li>
          none => <li aria-label="To come"></li>
        }
      }
    </ol>
  </div>
}
