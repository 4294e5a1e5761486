// The canvas, and the loop that moves the game on and paints each frame.
import browser
import vectors { vec2 }
import extra/gestures
import ./director { Lift, Shot }
import ./game
import ./scene/camera { Pixel }

// A hidden tab gets no frames, so a longer gap than this many milliseconds counts as this one.
const longest_frame = 250.0

// Large, sharp screens get a softer picture, so that the ride stays smooth.
const most_pixels = 2_500_000.0

// An arrow key drags by a tenth of this many pixels.
const key_frame = 300.0

pub view Stage() {
  var pointers = gestures.Pointers()

  <canvas
    role="img"
    aria-label="The cave"
    tabindex={if game.phase == :overview { some(0) } else { none }}
    on.mount={await animate(element)}
    on.pointerdown={if event.button == 0 { @pointers.press(event) }}
    on.pointermove={if @pointers.move(event) is some(motion) { game.drag(motion) }}
    on.pointerup={@pointers.lift(event)}
    on.pointercancel={@pointers.cancel(event)}
    on.wheel={
      if game.phase == :overview {
        event.prevent_default()
        game.drag(gestures.wheel(event, always_zooms: true))
      }
    }
    on.keydown={
      if gestures.key(event, key_frame, key_frame) is some(motion) {
        event.prevent_default()
        game.drag(motion)
      }
    }
  ></canvas>
}

fn animate(canvas: HTMLCanvasElement) {
  pen = canvas.get_context("2d") else return
  var last_frame = await Window.next_frame()
  var painted: Shot? = none, lift = Lift {}
  loop {
    now = await Window.next_frame()
    (elapsed, phase) = (min(now - last_frame, longest_frame) / 1000.0, game.phase)
    game.advance(elapsed)

    // The new phase's panel has to be there to be measured.
    if game.phase != phase { await next_draw() }

    // A browser may wipe the canvas of a tab that's been hidden.
    if now - last_frame > 4.0 * longest_frame { painted = none }
    last_frame = now
    size = vec2(F64(max(canvas.client_width, 1)), F64(max(canvas.client_height, 1)))
    lift = lift.after(elapsed, size)
    shot = director.next_shot(size, lift)
    if painted != shot {
      fit(canvas, pen, size)
      director.paint(pen, shot)
      painted = shot
    }
  }
}

// Matches the canvas's pixels to its box.
fn fit(canvas: HTMLCanvasElement, pen: CanvasRenderingContext2D, size: Pixel) {
  ratio = min(window.device_pixel_ratio, (most_pixels / (size.x * size.y)).sqrt())
  (width, height) = ((size.x * ratio).to_int_clamped(), (size.y * ratio).to_int_clamped())
  if canvas.width != width or canvas.height != height {
    canvas.width = width
    canvas.height = height
  }

  pen.set_transform(ratio, 0, 0, ratio, 0, 0)
}
