// Lines, dots and names in perspective.
import browser
import math { tau }
import ../rules/aim { Vector }
import ../scene/area { Area }
import ../scene/camera { Camera, Pixel }
import ../scene/lettering { Name, Sheet }
import ../scene/tracing { cutoff }

pub const night: Literal = "#05080d"

pub data Sketch { pen: CanvasRenderingContext2D, camera: Camera }

pub data Ink { color: Literal, width: F64 = 1.0, opacity: F64 = 1.0, is_dashed: Bool = false }

pub fn Sketch.dip(self, ink: Ink) {
  pen = @pen
  pen.stroke_style = ink.color
  pen.fill_style = ink.color
  pen.line_width = ink.width
  pen.global_alpha = ink.opacity
  pen.line_cap = :round
  pen.line_join = :round
  if ink.is_dashed { pen.set_line_dash([3, 7]) } else { pen.set_line_dash(List<Int>()) }
}

fn Sketch.depth(self, place: Vector) -> F64 { @camera.relative(place).z }

pub fn Sketch.line(self, places: [Vector]) {
  @pen.begin_path()
  for move in tracing.pen_moves(@camera, places) {
    (x, y) = (move.to.x, move.to.y)
    if move.is_drawn { @pen.line_to(x, y) } else { @pen.move_to(x, y) }
  }

  @pen.stroke()
}

pub fn Sketch.outline(self, corners: [Vector]) { @line(corners + [corners[0]]) }

pub fn Sketch.pane(self, corners: [Vector]) {
  if corners.any(corner => @depth(corner) < cutoff) { return }
  @pen.begin_path()
  for pixel in corners.map(corner => @camera.project(corner)) { @pen.line_to(pixel.x, pixel.y) }
  @pen.fill()
}

// Fills the shape of a tube. Its balls share one path, so it's no darker where they overlap.
pub fn Sketch.tube(self, places: [Vector], radius: F64) {
  @pen.begin_path()
  for place in places {
    depth = @depth(place)
    if depth > radius * 2.0 {
      @circle(@camera.project(place), radius * @camera.focal_length / depth)
    }
  }

  @pen.fill()
}

fn Sketch.circle(self, center: Pixel, radius: F64) {
  @pen.move_to(center.x + radius, center.y)
  @pen.arc(center.x, center.y, radius, 0, tau)
}

pub fn Sketch.dot(self, place: Vector, pixels: F64) {
  if @depth(place) < cutoff { return }
  @pen.begin_path()
  @circle(@camera.project(place), pixels)
  @pen.fill()
}

pub fn Sketch.arrow(self, from: Vector, to: Vector) {
  @line([from, to])
  if @depth(to) < cutoff { return }
  tip = @camera.project(to)
  back = (@camera.project(from.mix(to, 0.9)) - tip).normalize_or_zero() * 15.0
  @pen.begin_path()
  for corner in [
    tip,
    tip + back + back.perpendicular() * 0.4,
    tip + back - back.perpendicular() * 0.4,
  ] {
    @pen.line_to(corner.x, corner.y)
  }

  @pen.close_path()
  @pen.fill()
  @pen.stroke()
}

// Sets the pen for writing, and gives the room that there is for it. Names keep off the halts'
// dots, the line `kept_clear` and the parts of the canvas that are `hidden`.
pub fn Sketch.sheet(
  self,
  halts: [Vector] = [],
  kept_clear: [Vector] = [],
  hidden: [Area] = [],
) -> Sheet {
  pen = @pen
  pen.font = "600 13px system-ui, sans-serif"
  pen.text_align = :center
  Sheet {
    size: @camera.size,
    dots: halts.map(place => @camera.project(place)),
    kept_clear: tracing.pen_moves(@camera, kept_clear).map(move => move.to),
    hidden,
  }
}

// Writes a name beside its place, if the sheet still has room. A halt's name says which one it is.
pub fn Sketch.write(
  self,
  edit sheet: Sheet,
  text: Str,
  place: Vector,
  color: Literal,
  halt: Int? = none,
  is_below: Bool = false,
) {
  if @depth(place) < cutoff { return }
  half_width = @pen.measure_text(text).width / 2.0
  at = sheet.add(Name { place: @camera.project(place), half_width, halt, is_below }) else return
  @dip(Ink { color: night, width: 5.0 })
  @pen.stroke_text(text, at.x, at.y)
  @dip(Ink { color })
  @pen.fill_text(text, at.x, at.y)
}
