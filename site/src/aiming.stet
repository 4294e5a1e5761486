// The controls for a guess at a halt.
import ./game
import ./rules/aim { Aim }
import ./rules/cave
import ./words { whole }
import ./dial { Dial }

pub view AimingPanel() {
  live pointed = game.draft.aim

  <form class="aiming floating at-halt" aria-label="Where is the cellar?" on.submit={game.point()}>
    <div class="dial-place">
      <Dial
        turn={@pointed.turn}
        label="Your arrow from above"
        on.turn={game.aim_at(Aim { ..@pointed, turn: value })}
      />
    </div>
    <h2>"Where is the cellar? " <small>"Drag to aim. It’s somewhere above you."</small></h2>
    <div class="sliders">
      <Slider
        name="Turn"
        reading={words.turn(@pointed.turn)}
        least={-180}
        most={180}
        number={whole(@pointed.turn)}
        is_first
        on.slide={game.aim_at(Aim { ..@pointed, turn: F64(value) })}
      />
      <Slider
        name="Tilt"
        reading={words.tilt(@pointed.tilt)}
        least={-90}
        most={90}
        number={whole(@pointed.tilt)}
        on.slide={game.aim_at(Aim { ..@pointed, tilt: F64(value) })}
      />
      <Slider
        name="Distance"
        reading="{game.draft.meters} m"
        least={1}
        most={cave.furthest_halt}
        number={game.draft.meters}
        on.slide={game.guess_meters(value)}
      />
    </div>
    <button class="primary">"Point"</button>
  </form>
}

view Slider(
  name: Str,
  reading: Str,
  least: Int,
  most: Int,
  number: Int,
  is_first: Bool = false,
  on.slide: Int,
) {
  <label>
    <span class="row">{name} <strong class="end">{reading}</strong></span>
    <input
      type="range"
      aria-label={name}
      aria-valuetext={reading}
      autofocus={is_first}
      min={least}
      max={most}
      value={number}
      on.input={on.slide(value)}
    />
  </label>
}
