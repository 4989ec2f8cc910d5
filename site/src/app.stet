import ./family { Family }
import ./stage { Stage }
import ./staging { Cast }

fn sample() -> List<Cast> {
  var badgers = Family(3)
  staging.side_by_side(badgers.deal())
}

view Page() {
  <main class="flow">
    <h1>"Same Burrow or Mirror"</h1>
    <Stage casts={sample()} label="Two casts"/>
  </main>
}
