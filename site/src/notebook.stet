// The player's results: a speed, the graph that it comes from, and a row and a dot for each home.
import fields
import extra/data_table

import ./burrow { Generation }
import ./family { Family }
import ./graph { Graph }
import ./results
import ./speed { Reading }
import ./speed_chart { SpeedChart }
import ./speed_range
import ./wording { headline }

pub view Notebook(badgers: Family) {
  var chosen: Generation? = none

  <section
    class="notebook"
    class.has-lapses={results.all_judged(badgers).any(it => it.is_lapse)}
    aria-label="Your results"
  >
    if @chosen is some(chosen) {
      <Summary
        title="Your speed with {burrow.room_count(chosen)} rooms"
        reading={results.reading_in(badgers, chosen)}
        reason={wording.home_reason(badgers, chosen)}
      />
    } else {
      <Summary
        title="Your speed of mental rotation"
        reading={results.reading(badgers)}
        reason={wording.game_reason(badgers)}
      />
    }
    <Graph badgers={badgers} chosen={@chosen}/>
    <Generations badgers={badgers} chosen={edit @chosen}/>
    if @chosen is some(chosen) {
      <ol aria-label="Your answers with {burrow.room_count(chosen)} rooms">
        for i, judged in results.judged_in(badgers, chosen) key i {
          <li>{graph.describe(judged)}</li>
        }
      </ol>
    }
    <SpeedChart badgers={badgers}/>
  </section>
}

view Summary(title: Str, reading: Reading, reason: Str) {
  <div>
    <h2>{title}</h2>
    <p class="speed" class.measured={reading is :measured(_)}>{headline(reading)}</p>
    <p class="reason">{reason}</p>
  </div>
}

pub data Row { generation: Generation, score: Text = "–", speed: Text = "–" }
pub Row is fields.Fields

fn row_for(badgers: Family, generation: Generation) -> Row {
  answers = results.judged_in(badgers, generation)
  if answers.is_empty() { return Row { generation } }
  Row {
    generation,
    score: wording.score(answers),
    speed: headline(results.reading_in(badgers, generation)),
  }
}

// A row's button singles out its generation, and a second press brings the others back.
view Generations(badgers: Family, edit chosen: Generation?) {
  live columns = [
    data_table.column("home", "Home", has_data: false),
    data_table.column("score", "Right", sortable: false, numeric: true),
    data_table.column("speed", "Speed", sortable: false, numeric: true),
  ]
  live rows = burrow.generations.map(generation => row_for(badgers, generation))
  live table = data_table.table(@rows, row => "{row.generation}", @columns)

  <data_table.Table table={@table} label="Generations" cards={false}>
    view cell(row, field) {
      if field == "home" {
        is_chosen = @chosen == row.generation
        <button
          class="small"
          aria-pressed={is_chosen}
          disabled={badgers.answers_in_home(row.generation).is_empty()}
          on.click={@chosen = if is_chosen { none } else { row.generation }}
        >
          <span class="swatch generation-{row.generation}"></span>
          "{burrow.room_count(row.generation)} rooms"
        </button>
      } else {
        {@table.cell_text(row, field)}
      }
    }
  </data_table.Table>
}
