// The list of past trips.
import fields { Fields }
import extra/data_table { column }
import widgets/dialog
import ./game
import ./rules/cave { fewest_bends }
import ./rules/logbook { Choice, Logbook }
import ./saving
import ./words

pub data Line {
  serial: Int,
  trip: Int,
  bends: Int,
  direction: Int,
  distance: Int,
  turns: Int?,
  result: Text,
}

pub Line is Fields

fn Line.new(logbook: Logbook, position: Int) -> Line {
  outcome = logbook.log[position]
  felt = outcome.tendency
  Line {
    serial: logbook.serial(position),
    trip: position + 1,
    bends: outcome.bends,
    direction: outcome.direction_points(),
    distance: outcome.distance_points(),
    turns: if felt.is_known() { felt.percent } else { none },
    result: if outcome.is_well_pointed() { "Passed" } else { "Missed" },
  }
}

pub view LogbookDialog(on.close) {
  live lines = List.filled_by(saving.logbook.log.size, i => Line(saving.logbook, i))
  live columns = [
    column("trip", "Trip"),
    column("bends", "Bends"),
    column("direction", "Direction"),
    column("distance", "Distance"),
    column("turns", "Turns felt (%)"),
    column("result", "Result"),
    data_table.actions_column("Remove", width: 96),
  ]

  // A row goes by its serial, so that the focus doesn't follow a number to some other trip.
  live table = data_table.table(@lines, line => "{line.serial}", @columns, default_sort: "-trip")

  <dialog.Dialog class="logbook" aria-label="Logbook" on.close={on.close()}>
    <div class="stack">
      <h2>"Logbook"</h2>
      <p class="standing">
        "Your next route has {saving.logbook.bends} bends."
        if saving.logbook.usual_percent() is some(percent) {
          " On average, you feel a turn as {percent}% of its real size."
        }
      </p>
      <data_table.Table
        table={@table}
        label="Past trips"
        empty="No trips yet."
        style.max-height="45vh"
      >
        view cell(line, field) {
          if field == "actions" {
            <button
              class="small"
              aria-label="Remove trip {line.trip}"
              on.click={ask_to_remove(line.trip)}
            >
              "Remove"
            </button>
          } else {
            "{@table.cell_text(line, field)}"
          }
        }
      </data_table.Table>
      if not @lines.is_empty() { <data_table.Footer table={@table}/> }
      <footer class="row">
        <button
          class="ghost"
          disabled={
            @lines.is_empty()
              and saving.logbook.unlogged.is_empty()
              and saving.logbook.bends == fewest_bends
          }
          on.click={ask_to_erase()}
        >
          "Start over"
        </button>
        <button class="end" autofocus on.click={on.close()}>"Close"</button>
      </footer>
    </div>
  </dialog.Dialog>
}

action ask_to_remove(number: Int) {
  skip if running

  chosen = saving.logbook.choose(number - 1)
  if await agrees_to_remove(number, chosen) { game.remove_trip(chosen) }
}

pub fn agrees_to_remove(number: Int, chosen: Choice) -> Bool {
  claim if result { dialog.confirm returned true }

  await dialog.confirm(
    "Remove trip {number}?",
    detail: words.removal(chosen.outcome),
    accept: "Remove",
    is_destructive: true,
  )
}

action ask_to_erase() {
  skip if running

  if await dialog.confirm(
    "Erase the logbook?",
    detail: words.erasing,
    accept: "Erase",
    is_destructive: true,
  ) {
    game.start_over()
  }
}
