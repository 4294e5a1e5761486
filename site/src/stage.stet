// The canvas, and the loop that moves the game on and paints each frame.
import browser
import vectors { vec2 }
import extra/gestures
import ./director
import ./game
import ./scene/camera { Pixel }

// A hidden tab gets no frames, so a longer gap than this many milliseconds counts as this one.
const longest_frame = 250.0

// Large, sharp screens get a softer picture, so that the ride stays smooth.
const most_pixels = 2_500_000.0

pub view Stage() {
  var pointers = gestures.Pointers()

  <canvas
    role="img"
    aria-label="The cave"
    on.mount={await animate(element)}
    on.pointerdown={if event.button == 0 { @pointers.press(event) }}
    on.pointermove={if @pointers.move(event) is some(motion) { game.drag(motion) }}
    on.pointerup={@pointers.lift(event)}
    on.pointercancel={@pointers.cancel(event)}
  ></canvas>
}

fn animate(canvas: HTMLCanvasElement) {
  pen = canvas.get_context("2d") else return
  var last_frame = await Window.next_frame()
  loop {
    now = await Window.next_frame()
    game.advance(min(now - last_frame, longest_frame) / 1000.0)
    last_frame = now
    director.paint_frame(pen, fit(canvas, pen))
  }
}

// Matches the canvas's pixels to its box, and returns the size to draw at.
fn fit(canvas: HTMLCanvasElement, pen: CanvasRenderingContext2D) -> Pixel {
  size = vec2(F64(max(canvas.client_width, 1)), F64(max(canvas.client_height, 1)))
  ratio = min(window.device_pixel_ratio, (most_pixels / (size.x * size.y)).sqrt())
  (width, height) = ((size.x * ratio).to_int_clamped(), (size.y * ratio).to_int_clamped())
  if canvas.width != width or canvas.height != height {
    canvas.width = width
    canvas.height = height
  }

  pen.set_transform(ratio, 0, 0, ratio, 0, 0)
  size
}
