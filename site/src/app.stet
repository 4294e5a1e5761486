// Point Back to the Cellar: ride through a cave with no map, then point to where you came in.
import icons { Icon }
import widgets/dialog
import widgets/shortcuts { Command }
import widgets/toasts
import ./aiming { AimingPanel }
import ./answer { AnswerPanel }
import ./director
import ./game
import ./logbook_dialog { LogbookDialog }
import ./paint/glass
import ./paint/sketch { Sketch }
import ./practice { PracticeOffer }
import ./replay { ReplayPanel }
import ./results { ResultsPanel }
import ./rules/aim { Vector }
import ./rules/logbook { Logbook }
import ./rules/outing { Outing, Report }
import ./rules/seen
import ./rules/survey
import ./rules/trip { Trip }
import ./saving
import ./stage { Stage }
import ./words

// A trip sets out in a cave that has just been dug, at the length that's saved. Practice may be
// shorter, but never longer.
claim before Outing.climb_down(dug) {
  any saving.newest_logbook returned logbook {
    dug.trip.cave.bends == logbook.bends
      or (dug.trip.is_practice and dug.trip.cave.bends < logbook.bends)
  }
}

// Each Report has to be handed in, and only saving does that.
claim never uses Report.hand_in except [game.save]

// Nothing else changes what's saved, unless the player agrees to start over or to remove a trip.
claim never uses Logbook.add_trip except [game.save]
claim never uses seen.enter except [game.save]
claim never uses Logbook.note_seen except [game.save, game.remove_trip]
claim never uses Storage.set except [game.save, game.start_over, game.remove_trip]
claim never uses Logbook.remove except [game.remove_trip]
claim before game.start_over() { dialog.confirm returned true }

// Nothing goes round the function that tells the player of a save that fails.
claim never uses Storage.set except [saving.change]

// The trip that's removed is the one that the question was about.
claim before game.remove_trip(chosen) { logbook_dialog.agrees_to_remove(_, chosen) returned true }
claim before Logbook.remove(_, chosen) { logbook_dialog.agrees_to_remove(_, chosen) returned true }

// What shows through the rock is a Sketch, which takes no ink and draws no line before the last
// guess, unless practice is giving an answer.
claim before Sketch.dip(_, _) { is_revealed() or is_answered() }
claim before Sketch.line(_, _) { is_revealed() or is_answered() }

// Even then, the only lines are the cellar's.
claim never uses Sketch.line except [glass.paint_cellar, glass.paint_route, director.paint_glass]
claim before glass.paint_route(_, _, _) { is_revealed() }
claim before director.paint_glass(_, _, _) { is_revealed() }

spec fn is_answered() -> Bool {
  any Outing.answer(outing) returned _ { outing.phase == :answer }
}

spec fn is_revealed() -> Bool {
  any Trip.revealed_line(trip) returned _ { trip.is_over() }
}

// The route that's painted is the one that the trip revealed.
claim before glass.paint_route(_, route, _) { was_revealed(route) }
claim before glass.paint_walls(_, route, _, _) { was_revealed(route) }

spec fn was_revealed(route: [Vector]) -> Bool {
  any Trip.revealed_line returned some(line) { identical(route, line) }
}

const commands = [Command { id: "pause", label: "Pause or resume", keys: "p" }]

view Page() {
  var keys = shortcuts.Listener()

  <main
    class="dark game phase-{game.phase.name}"
    class.practice={game.is_practice}
    on.keydown={
      if @keys.press(event, commands) is not none and not event.repeat { game.toggle_pause() }
    }
  >
    <div class="stage">
      <Stage/>
      <TopBar/>
      if game.phase == :overview {
        <p class="hint quiet">"Drag to turn the cave. Each square is 5 m."</p>
      }
    </div>
    match game.phase {
      :cellar => <Welcome/>
      :riding => <Hint/>
      :aiming => <AimingPanel/>
      :answer => if game.answer is some(answer) { <AnswerPanel answer={answer}/> }
      :clearing => <p class="hint" role="status">"The rock clears…"</p>
      :replay => <ReplayPanel/>
      :overview => if game.outcome is some(outcome) { <ResultsPanel outcome={outcome}/> }
    }
    <dialog.ConfirmDialog/>
    <toasts.ToastList/>
  </main>
}

view TopBar() {
  var shows_logbook = false

  <header class="top-bar row">
    if game.phase != :cellar { <Whereabouts/> }
    if game.is_practice {
      <button aria-label="Leave practice" on.click={game.find_new_cave()}>
        <span>"Leave" <span class="roomy-only">" practice"</span></span>
      </button>
    }
    if game.is_moving {
      <button class="end" aria-keyshortcuts="p" title="Press P" on.click={game.toggle_pause()}>
        if game.is_paused {
          <Icon name={icons.play}/> "Resume"
        } else {
          <Icon name={icons.pause}/> "Pause"
        }
      </button>
    }
    if game.phase is :cellar | :overview {
      <button class="end" on.click={@shows_logbook = true}>
        <Icon name={icons.book_open}/>"Logbook"
      </button>
    }
  </header>
  if @shows_logbook { <LogbookDialog on.close={@shows_logbook = false}/> }
}

view Whereabouts() {
  cave = game.current.trip.cave
  meters = survey.meters_traveled(cave.passage.stations[..=game.station_in_view])
  halt = game.current.trip.guesses.size + (if game.phase == :answer { 0 } else { 1 })

  <p class="whereabouts">
    if game.is_practice { <strong>"Practice"</strong> " · " }
    "{cave.bends} bends · "
    if not game.current.trip.is_over() { "halt {halt} of {cave.halts.size} · " }
    "{meters} m crawled"
  </p>
}

view Welcome() {
  // The button that offered it goes with its notice.
  fn take_new_cave() {
    game.find_new_cave()
    Window.focus("climb-down")
  }

  <section class="welcome stack">
    <h1>"Point Back " <span>"to the Cellar"</span></h1>
    <p>
      "There’s a cave under this floor, and no map of it. Ride along by lamplight and feel each turn. "
      "When the cavers halt, point through solid rock to where you came in."
    </p>
    <div id="cellar-notices" role="status">
      if saving.is_unreadable { <p class="alert warning">{words.unreadable}</p> }
      if game.is_cave_below_seen {
        <div class="alert warning seen">
          <p>{words.wont_count}</p>
          <button class="small" on.click={take_new_cave()}>"Try a new cave"</button>
        </div>
      }
    </div>
    <div class="row">
      <button
        id="climb-down"
        class="primary"
        aria-describedby="cellar-notices"
        autofocus
        on.click={game.descend()}
      >
        "Climb down"
      </button>
      <span>"This route has {saving.logbook.bends} bends."</span>
    </div>
    <PracticeOffer/>
  </section>
}

view Hint() {
  <p class="hint" role="status">
    if game.is_paused { "Paused" } else { "Keep track of where the cellar is." }
  </p>
}
