// The buttons that take the player back to a home for another round.
import ./burrow { Generation }
import ./game
import ./results

pub view GoingBack() {
  live homes = game.badgers.homes_to_go_back_to()
  live suggested = results.suggested_home(game.badgers)

  if game.phase is :resting(_) and not @homes.is_empty() {
    <div class="going-back" role="group" aria-label="Go back to a home">
      if @suggested is some(suggested) {
        <Suggestion generation={suggested}/>
      } else {
        <p>"Go back for another round, to firm up a home's speed."</p>
      }
      <div class="homes">
        for generation in @homes {
          if generation != @suggested { <More generation={generation}/> }
        }
      </div>
    </div>
  }
}

view Suggestion(generation: Generation) {
  live matches = results.matches_in(game.badgers, generation)
    .with_noun("correct matching pair", "correct matching pairs")

  <div class="suggestion">
    <p>"Try {burrow.room_count(generation)} rooms next. That home has {@matches} to go by."</p>
    <More generation={generation}/>
  </div>
}

view More(generation: Generation) {
  <button on.click={game.go_back(generation)}>
    <span class="swatch generation-{generation}"></span>
    "More with {burrow.room_count(generation)} rooms"
  </button>
}
