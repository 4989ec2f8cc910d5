// The buttons that take the player back to a home for another round.
import ./burrow { Generation }
import ./game

pub view GoingBack() {
  live homes = game.badgers.homes_to_go_back_to()

  if game.phase is :resting and not @homes.is_empty() {
    <div class="going-back" role="group" aria-label="Go back to a home">
      <p>"Go back for another round, to firm up a home's speed."</p>
      <div class="homes">
        for generation in @homes { <More generation={generation}/> }
      </div>
    </div>
  }
}

view More(generation: Generation) {
  <button on.click={game.go_back(generation)}>
    <span class="swatch generation-{generation}"></span>
    "More with {burrow.room_count(generation)} rooms"
  </button>
}
