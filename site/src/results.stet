// The panel beside the transparent cave, with the scores and what comes next.
import widgets/tabs
import ./game
import ./rules/outcome { Outcome }
import ./rules/score { Fix }
import ./rules/tendency { Tendency }
import ./saving
import ./words

pub view ResultsPanel(outcome: Outcome) {
  <aside class="results" aria-label="Results">
    <div class="report stack">
      if game.is_practice {
        <PracticeHeading outcome={outcome}/>
      } else {
        <Verdict outcome={outcome}/>
      }
      <dl class="scores">
        <Score name="Direction" points={outcome.direction_points()}/>
        <Score name="Distance" points={outcome.distance_points()}/>
      </dl>
      <div><HaltTabs outcome={outcome}/></div>
      <FeelForTurns felt={outcome.tendency}/>
    </div>
    <footer class="row">
      if game.is_practice {
        <button class="primary" on.click={game.practice_again()}>"Practice a new cave"</button>
      } else {
        <button class="primary" on.click={game.set_out_again()}>
          if game.did_count and saving.logbook.bends > outcome.bends {
            "Go deeper"
          } else {
            "Try a new cave"
          }
        </button>
      }
      <button on.click={game.start_replay()}>"Ride it again"</button>
      if game.is_practice {
        <button on.click={game.set_out_again()}>"Take an ordinary trip"</button>
      }
    </footer>
  </aside>
}

view Verdict(outcome: Outcome) {
  <hgroup>
    <h2 tabindex="-1" autofocus>{words.verdict(outcome)}</h2>
    if game.did_count {
      <p class="next-route">{words.next_route(outcome, saving.logbook.bends)}</p>
    } else {
      <p class="next-route uncounted">{words.not_counted(saving.logbook.bends)}</p>
    }
  </hgroup>

  // This cave may be too long, if another tab has started over.
  if outcome.bends <= saving.logbook.bends {
    <div><button on.click={game.practice(outcome.bends)}>"Practice this cave"</button></div>
  }
}

view PracticeHeading(outcome: Outcome) {
  <hgroup>
    <h2 tabindex="-1" autofocus>"Practice results"</h2>
    <p class="widest-miss">{words.widest_miss(outcome)}</p>
  </hgroup>
}

view Score(name: Str, points: Int) {
  <div>
    <dt>{name}</dt>
    <dd>"{points}" <small>" / 100"</small></dd>
    <dd class="bar" aria-hidden="true"><div style.width="{points}%"></div></dd>
  </div>
}

// The chosen tab also decides whose arrow the canvas shows.
view HaltTabs(outcome: Outcome) {
  <tabs.Tabs
    id="halts"
    aria-label="Halts"
    items={List.filled_by(outcome.marks.size, i => Int(i))}
    selected={game.chosen_halt}
    is_vertical={game.is_practice}
    on.select={game.choose_halt(value)}
  >
    view label(halt) {
      mark = outcome.marks[halt]
      "Halt {halt + 1} "
      if game.answers.get(halt) is some(answer) {
        <span class="miss">"{mark.degrees_off}° off "</span>
        <span class="bends">{words.bends(answer.bends)}</span>
      } else {
        <span class={if mark.is_well_pointed() { "success" } else { "danger" }}>
          "{mark.degrees_off}°"
        </span>
      }
    }
  </tabs.Tabs>
  <tabs.Panel id="halts" class="findings stack">
    if game.halts.get(game.chosen_halt) is some(halt) {
      <HaltReport guess={halt.guess} truth={halt.truth()}/>
    }
  </tabs.Panel>
}

pub view HaltReport(guess: Fix, truth: Fix) {
  mark = score.mark(guess, truth)

  <p class="finding">
    <strong>"Your arrow was {mark.degrees_off}° off. "</strong>
    "You pointed {words.direction(guess.aim)}. The cellar was {words.direction(truth.aim)}."
  </p>
  <p class="finding">
    <strong>"Your distance was {words.distance_miss(mark)}. "</strong>
    "You guessed {mark.guessed_meters} m. It was {mark.true_meters} m."
  </p>
}

view FeelForTurns(felt: Tendency) {
  <section class="stack">
    <p class="habit"><strong>"{words.habit(felt)} "</strong> {words.habit_detail(felt)}</p>
    <figure class="row">
      <svg class="bend" viewBox="-4 -48 56 96" aria-hidden="true">
        <path class="real" d="M0 30 V0 H48"/>
        <path class="imagined" d="M0 0 V-48" transform="rotate({felt.right_angle()})"/>
      </svg>
      <figcaption>
        <strong>{words.bend_caption(felt)}</strong>
        <ul class="key">
          <li class="real">"The real route"</li>
          <li class="imagined">"With turns at {felt.percent}%"</li>
        </ul>
      </figcaption>
    </figure>
  </section>
}
