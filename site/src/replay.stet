// The panel for a second ride through the same cave, which says all along where the cellar is.
import ./dial { Dial }
import ./game
import ./rules/survey
import ./words

pub view ReplayPanel() {
  live truth = survey.true_fix(game.current.trip.cave.passage.stations[..=game.station_in_view])

  <section class="replay floating" aria-label="Replay">
    <div class="dial-place"><Dial turn={@truth.aim.turn} label="The way to the cellar"/></div>
    <p>
      "The cellar is " <strong>"{words.direction(@truth.aim)}, "</strong> "{@truth.meters} m away."
    </p>
    <button autofocus on.click={game.end_replay()}>"Results"</button>
  </section>
}
