// The list of past trips.
import fields { Fields }
import extra/data_table { column }
import widgets/dialog
import ./game
import ./rules/progress { Outcome }

pub data Line { trip: Int, bends: Int, direction: Int, distance: Int, turns: Int?, result: Text }
pub Line is Fields

fn Line.new(trip: Int, outcome: Outcome) -> Line {
  felt = outcome.tendency
  Line {
    trip,
    bends: outcome.bends,
    direction: outcome.direction_points(),
    distance: outcome.distance_points(),
    turns: if felt.is_known() { felt.percent } else { none },
    result: if outcome.is_well_pointed() { "Passed" } else { "Missed" },
  }
}

pub view Logbook(on.close) {
  live lines = List.filled_by(game.record.log.size, i => Line(i + 1, game.record.log[i]))
  live columns = [
    column("trip", "Trip"),
    column("bends", "Bends"),
    column("direction", "Direction"),
    column("distance", "Distance"),
    column("turns", "Turns felt (%)"),
    column("result", "Result"),
  ]
  live table = data_table.table(@lines, line => "{line.trip}", @columns, default_sort: "-trip")

  <dialog.Dialog class="logbook" aria-label="Logbook" on.close={on.close()}>
    <div class="stack">
      <h2>"Logbook"</h2>
      <p class="standing">
        "Your next route has {game.record.bends} bends."
        if game.record.usual_percent() is some(percent) {
          " On average, you feel a turn as {percent}% of its real size."
        }
      </p>
      <data_table.Table
        table={@table}
        label="Past trips"
        empty="No trips yet."
        style.max-height="45vh"
      />
      if not @lines.is_empty() { <data_table.Footer table={@table}/> }
      <footer class="row">
        <button
          class="ghost"
          disabled={@lines.is_empty() and game.record.unlogged.is_empty()}
          on.click={ask_to_erase()}
        >
          "Start over"
        </button>
        <button class="end" autofocus on.click={on.close()}>"Close"</button>
      </footer>
    </div>
  </dialog.Dialog>
}

action ask_to_erase() {
  skip if running

  detail = "Your trips and the caves you’ve seen will be forgotten, and you’ll go back to the shortest route."
  if await dialog.confirm(
    "Erase the logbook?",
    detail: detail,
    accept: "Erase",
    is_destructive: true,
  ) {
    game.start_over()
  }
}
