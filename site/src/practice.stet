// The first screen's offer of practice.
import ./game
import ./rules/cave { Bends, fewest_bends }
import ./saving

pub view PracticeOffer() {
  var chosen: Bends? = none

  // Another tab may change the logbook's length while this one waits.
  live bends: Bends = min(@chosen else saving.logbook.bends, saving.logbook.bends)

  <form class="offer" on.submit={game.practice(@bends)}>
    <div class="row">
      <select aria-label="Length of practice" value={@bends} on.change={@chosen = value}>
        for length in fewest_bends..=saving.logbook.bends {
          <option value="{length}">"{length} bends"</option>
        }
      </select>
      <button aria-describedby="about-practice">"Practice"</button>
    </div>
    <small id="about-practice">
      "Practice gives the answer after every bend, and isn’t logged. "
      "Once you’ve had an answer, a trip through that cave won’t count."
    </small>
  </form>
}
