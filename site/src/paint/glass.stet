// Paints the cave once it has turned transparent. What's real is amber, and what the player
// believed is blue.
import browser
import vectors { vec3 }
import ../rules/aim { Vector }
import ../scene/camera { Camera }
import ../scene/chart { Bounds, Chart, house_height }
import ../scene/lettering { Sheet }
import ../scene/walls { Ring }
import ./sketch { Ink, Sketch, night }

const amber: Literal = "#ffc266"
const blue: Literal = "#5cd3ff"
const white: Literal = "#ffffff"
const slate: Literal = "#8fa6c4"

const grid_meters = 5.0
const tube_radius = 1.3
const rope_drop = 0.8
const cellar = vec3(0.0, 0.0, 0.0)
const rooftop = vec3(0.0, 0.0, house_height)

// A round grid under the cave, with plumb lines that show how the route rises and falls.
pub fn paint_ground(sketch: Sketch, bounds: Bounds, route: [Vector], opacity: F64) {
  center = vec3(bounds.center.x, bounds.center.y, bounds.bottom)
  lines = (bounds.radius / grid_meters).to_int_clamped()
  sketch.dip(Ink { color: slate, opacity: 0.2 * opacity })
  for line in -lines..=lines {
    offset = F64(line) * grid_meters
    half = (bounds.radius.powi(2) - offset.powi(2)).sqrt()
    sketch.line([center + vec3(offset, -half, 0.0), center + vec3(offset, half, 0.0)])
    sketch.line([center + vec3(-half, offset, 0.0), center + vec3(half, offset, 0.0)])
  }

  shadow = route.map(place => vec3(place.x, place.y, bounds.bottom))
  for i in 0..route.size by 6 { sketch.line([route[i], shadow[i]]) }
  sketch.dip(Ink { color: slate, width: 3.0, opacity: 0.25 * opacity })
  sketch.line(shadow)
}

// `body` is how much the passage is filled in, which only suits a view from outside.
pub fn paint_walls(sketch: Sketch, route: [Vector], rings: [Ring], body: F64) {
  if body > 0.0 {
    sketch.dip(Ink { color: amber, opacity: 0.17 * body })
    sketch.tube(route, tube_radius)
  }

  sketch.dip(Ink { color: amber, opacity: 0.55 - 0.2 * body })
  for i in 0..route.size by 3 { sketch.outline(rings[i].corners) }
}

pub fn paint_route(sketch: Sketch, route: [Vector], opacity: F64) {
  sketch.dip(Ink { color: amber, width: 3.0, opacity })
  sketch.line(route)
}

// Makes one stretch of the route stand out from the rest.
pub fn paint_stretch(sketch: Sketch, stretch: [Vector], opacity: F64) {
  sketch.dip(Ink { color: white, opacity: 0.3 * opacity })
  sketch.tube(stretch, tube_radius)
  sketch.dip(Ink { color: white, width: 6.0, opacity })
  sketch.line(stretch)
}

pub fn paint_cellar(sketch: Sketch) {
  paint_house(sketch, cellar, Ink { color: amber, width: 1.5 })
}

// Dims the rock that's been painted, so that the cellar shows through it, with any route.
pub fn paint_over_rock(sketch: Sketch, route: [Vector]?) {
  sketch.pen.save()
  sketch.dip(Ink { color: night, opacity: 0.62 })
  sketch.pen.fill_rect(0, 0, sketch.camera.size.x, sketch.camera.size.y)

  // The eye rides on the route, and would see it end on. Seen from a little higher, it lies along
  // the floor like a rope.
  raised = Camera { ..sketch.camera, eye: sketch.camera.eye + vec3(0.0, 0.0, rope_drop) }
  if route is some(line) { paint_route(Sketch { ..sketch, camera: raised }, line, 1.0) }
  paint_cellar(sketch)
  var sheet = sketch.sheet()
  name_cellar(sketch, edit sheet)
  sketch.pen.restore()
}

pub fn paint_imagined(sketch: Sketch, chart: Chart, opacity: F64) {
  sketch.dip(Ink { color: blue, opacity: 0.16 * opacity })
  sketch.tube(chart.imagined, tube_radius)
  sketch.dip(Ink { color: blue, width: 2.0, opacity, is_dashed: true })
  sketch.line(chart.imagined)
  paint_house(sketch, chart.imagined[0], Ink { color: blue, opacity: 0.8 * opacity })
}

pub fn paint_arrows(sketch: Sketch, chart: Chart, opacity: F64) {
  sketch.dip(Ink { color: white, width: 1.5, opacity: 0.85 * opacity })
  sketch.line([chart.caver, cellar])
  sketch.dip(Ink { color: blue, width: 4.0, opacity })
  sketch.arrow(chart.caver, chart.arrow_tip)

  // From where the caver stands, the arrow is seen end on.
  sketch.dip(Ink { color: blue, opacity: 1.0 - opacity })
  sketch.dot(chart.arrow_tip, 7.0)
}

// A dozen names would hide the route, so practice names just the chosen halt, and marks the rest
// faintly.
pub data HaltsOnMap { places: List<Vector>, chosen: Int, names_all: Bool }

fn HaltsOnMap.is_named(self, halt: Int) -> Bool { @names_all or halt == @chosen }

// The chosen halt's comes first, so that it has the first claim to room.
fn HaltsOnMap.names(self) -> List<(Int, Text)> {
  var names = List<(Int, Text)>()
  for halt in 0..@places.size {
    if not @is_named(halt) { continue }
    text: Text = if @places.size == 1 { "You" } else { "Halt {halt + 1}" }
    names.insert(if halt == @chosen { 0 } else { names.size }, (halt, text))
  }

  names
}

pub fn paint_dots(sketch: Sketch, halts: HaltsOnMap) {
  sketch.dip(Ink { color: white })
  for halt, place in halts.places {
    sketch.dot(place, if halts.is_named(halt) { 5.5 } else { 2.5 })
  }
}

// The earlier names have the first claim to the sheet's room.
pub fn paint_names(
  sketch: Sketch,
  take sheet: Sheet,
  halts: HaltsOnMap,
  chart: Chart,
  imagined_name: Str?,
) {
  for (halt, text) in halts.names() {
    sketch.write(edit sheet, text, halts.places[halt], white, halt: halt)
  }

  name_cellar(sketch, edit sheet)

  // This name keeps clear of its arrow's shaft.
  is_below = (chart.arrow_tip - chart.caver).dot(sketch.camera.axes.up) < -0.5
  sketch.write(edit sheet, "Your guess", chart.arrow_tip, blue, is_below: is_below)
  if imagined_name is some(text) {
    sketch.write(edit sheet, text, chart.imagined[0] + rooftop, blue)
  }
}

fn name_cellar(sketch: Sketch, edit sheet: Sheet) {
  sketch.write(edit sheet, "Cellar", rooftop, amber)
}

fn paint_house(sketch: Sketch, hole: Vector, ink: Ink) {
  sketch.dip(ink)
  sketch.dot(hole, 5.0)
  gable = [(-1.8, 0.0), (1.8, 0.0), (1.8, 2.8), (0.0, 4.3), (-1.8, 2.8)]
  front = gable.map(((x, z)) => hole + vec3(x, -1.8, z))
  back = gable.map(((x, z)) => hole + vec3(x, 1.8, z))
  for i in 0..gable.size {
    next = (i + 1) % gable.size
    side = [front[i], front[next], back[next], back[i]]
    is_roof = i == 2 or i == 3
    sketch.dip(Ink { ..ink, opacity: ink.opacity * (if is_roof { 0.26 } else { 0.07 }) })
    sketch.pane(side)
    sketch.dip(Ink { ..ink, opacity: ink.opacity * (if is_roof { 1.0 } else { 0.45 }) })
    sketch.outline(side)
  }
}
