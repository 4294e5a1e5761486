import vectors { vec3 }
import ./rules/aim { Aim }
import ./words { whole }

// The caver from above. The top of the dial is the way that the passage goes on. A second arrow
// can show the `true_turn` beside a guess.
pub view Dial(turn: F64, label: Str, true_turn: F64? = none, on.turn: F64) {
  var is_held = false

  fn follow(event: PointerEvent) {
    offset = vec3(event.x - event.width / 2.0, event.height / 2.0 - event.y, 0.0)
    if @is_held { on.turn(Aim.along(offset).turn) }
  }

  <svg
    class="dial"
    viewBox="-60 -60 120 120"
    role="img"
    aria-label={label}
    on.pointerdown={
      @is_held = event.button == 0
      follow(event)
    }
    on.pointermove={follow(event)}
    on.pointerup={@is_held = false}
    on.pointercancel={@is_held = false}
  >
    <circle class="face" r="59"/>
    for hour in [1, 2, 3, 4, 5, 7, 8, 9, 10, 11] {
      <line y1="-57" y2={if hour % 3 == 0 { -47 } else { -52 }} transform="rotate({hour * 30})"/>
    }
    <text y="-45">"ahead"</text>
    <text y="52">"behind"</text>
    if true_turn is some(truth) {
      <path
        class="true-needle"
        d="M0 -54 L12 -28 L4.5 -31 V0 H-4.5 V-31 L-12 -28 Z"
        transform="rotate({whole(truth)})"
      />
    }
    <path
      class="needle"
      d="M0 -42 L9 -22 L2.5 -25 V0 H-2.5 V-25 L-9 -22 Z"
      transform="rotate({whole(turn)})"
    />
    <ellipse class="shoulders" cy="1.5" rx="13" ry="6"/>
    <circle class="helmet" r="6"/>
  </svg>
}
