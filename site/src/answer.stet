// What practice says after a guess, until the player rides on.
import ./dial { Dial }
import ./game
import ./results { HaltReport }
import ./rules/trip { Answer }
import ./words

// Point gives way to this panel, so a second press or click mustn't ride on past the answer.
pub view AnswerPanel(answer: Answer) {
  <section class="answer floating at-halt">
    <div
      class="reading"
      role="group"
      aria-label="The answer"
      aria-describedby="answer-words"
      tabindex="0"
      autofocus
    >
      <div class="dial-place">
        <Dial
          turn={answer.guess.aim.turn}
          true_turn={answer.truth.aim.turn}
          label="Your arrow and the way to the cellar, from above"
        />
        <p><span>"You"</span> " " <span class="cellar">"Cellar"</span></p>
      </div>
      <div id="answer-words">
        <HaltReport guess={answer.guess} truth={answer.truth}/>
        <p class="bends">{words.bends(answer.bends)}</p>
      </div>
    </div>
    <button class="primary" on.click={if event.click_count < 2 { game.ride_on() }}>
      "Ride on"
    </button>
  </section>
}
