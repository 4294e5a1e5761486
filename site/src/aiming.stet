// The controls for a guess at a halt.
import vectors { vec3 }
import ./game
import ./rules/aim { Aim }
import ./rules/cave
import ./words { whole }

pub view AimingPanel() {
  live pointed = game.draft.aim

  <form class="aiming" aria-label="Where is the cellar?" on.submit={game.point()}>
    <Dial/>
    <h2>"Where is the cellar? " <small>"Drag the view or the dial to aim."</small></h2>
    <div class="sliders">
      <Slider
        name="Turn"
        reading={words.turn(@pointed.turn)}
        least={-180}
        most={180}
        number={whole(@pointed.turn)}
        is_first
        on.slide={game.aim_at(Aim { ..@pointed, turn: F64(value) })}
      />
      <Slider
        name="Tilt"
        reading={words.tilt(@pointed.tilt)}
        least={-90}
        most={90}
        number={whole(@pointed.tilt)}
        on.slide={game.aim_at(Aim { ..@pointed, tilt: F64(value) })}
      />
      <Slider
        name="Distance"
        reading="{game.draft.meters} m"
        least={1}
        most={cave.furthest_halt}
        number={game.draft.meters}
        on.slide={game.guess_meters(value)}
      />
    </div>
    <button class="primary">"Point"</button>
  </form>
}

view Slider(
  name: Str,
  reading: Str,
  least: Int,
  most: Int,
  number: Int,
  is_first: Bool = false,
  on.slide: Int,
) {
  <label>
    <span class="row">{name} <strong class="end">{reading}</strong></span>
    <input
      type="range"
      aria-label={name}
      aria-valuetext={reading}
      autofocus={is_first}
      min={least}
      max={most}
      value={number}
      on.input={on.slide(value)}
    />
  </label>
}

// The caver from above. The top of the dial is the way that the passage goes on.
view Dial() {
  var is_held = false

  fn follow(event: PointerEvent) {
    offset = vec3(event.x - event.width / 2.0, event.height / 2.0 - event.y, 0.0)
    if @is_held {
      game.aim_at(Aim { ..game.draft.aim, turn: Aim.along(offset).turn })
    }
  }

  <svg
    class="dial"
    viewBox="-60 -60 120 120"
    role="img"
    aria-label="Your arrow from above"
    on.pointerdown={
      @is_held = event.button == 0
      follow(event)
    }
    on.pointermove={follow(event)}
    on.pointerup={@is_held = false}
    on.pointercancel={@is_held = false}
  >
    <circle class="face" r="59"/>
    for hour in [1, 2, 3, 4, 5, 7, 8, 9, 10, 11] {
      <line y1="-57" y2={if hour % 3 == 0 { -47 } else { -52 }} transform="rotate({hour * 30})"/>
    }
    <text y="-45">"ahead"</text>
    <text y="52">"behind"</text>
    <path
      class="needle"
      d="M0 -42 L9 -22 L2.5 -25 V0 H-2.5 V-25 L-9 -22 Z"
      transform="rotate({whole(game.draft.aim.turn)})"
    />
    <ellipse class="shoulders" cy="1.5" rx="13" ry="6"/>
    <circle class="helmet" r="6"/>
  </svg>
}
