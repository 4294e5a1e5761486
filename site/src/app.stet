// Point Back to the Cellar: ride through a cave with no map, then point to where you came in.
import icons { Icon }
import ./aiming { AimingPanel }
import ./game
import ./stage { Stage }

view Page() {
  <main class="dark game phase-{game.phase.name}">
    <div class="stage">
      <Stage/>
      <TopBar/>
    </div>
    match game.phase {
      :cellar => <Welcome/>
      :riding => <Hint/>
      :aiming => <AimingPanel/>
      :clearing | :overview => <p class="hint" role="status">"The rock clears…"</p>
    }
  </main>
}

view TopBar() {
  <header class="top-bar row">
    if game.phase is :riding | :aiming {
      cave = game.trip.cave
      <p class="whereabouts">
        "{cave.bends} bends · halt {game.trip.guesses.size + 1} of {cave.halts.size}"
      </p>
    }
    if game.phase == :riding {
      <button class="end" autofocus on.click={game.toggle_pause()}>
        if game.is_paused {
          <Icon name={icons.play}/> "Resume"
        } else {
          <Icon name={icons.pause}/> "Pause"
        }
      </button>
    }
  </header>
}

view Welcome() {
  <section class="welcome stack">
    <h1>"Point Back " <span>"to the Cellar"</span></h1>
    <p>
      "There’s a cave under this floor, and no map of it. Ride along by lamplight and feel each turn. "
      "When the cavers halt, point through solid rock to where you came in."
    </p>
    <div class="row">
      <button class="primary" autofocus on.click={game.descend()}>"Climb down"</button>
    </div>
  </section>
}

view Hint() {
  <p class="hint" role="status">
    if game.is_paused { "Paused" } else { "Keep track of where the cellar is." }
  </p>
}
