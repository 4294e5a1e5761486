// Decides what each frame shows: where the camera is, and what's painted in front of it.
import browser
import page
import vectors { vec2 }
import ./game
import ./paint/glass { HaltsOnMap }
import ./paint/lamplight
import ./paint/sketch { Sketch }
import ./rules/aim { Vector }
import ./rules/outing { Phase }
import ./rules/survey
import ./scene/area { Area }
import ./scene/arrow
import ./scene/camera { Camera, Pixel, Pose }
import ./scene/chart { Chart }
import ./scene/easing { ease, mix }
import ./scene/faces { Face }
import ./scene/leader
import ./scene/ride
import ./words

// All that can differ between two frames, so one that equals the last needn't be painted. The three
// shares go from 0 to 1 as the rock clears, the camera pulls back and the imagined route peels
// away.
pub data Shot {
  phase: Phase,
  size: Pixel,
  lift: Lift,
  pose: Pose,
  halt: Int = 0,
  // The parts of the canvas where a name on the map couldn't be read.
  hidden: List<Area> = [],
  cleared: F64 = 0.0,
  pulled_back: F64 = 0.0,
  peeled: F64 = 0.0,
}

// In a small window, the view rises until the arrow is clear of the aiming panel. These are how
// many pixels each has risen. The arrow goes all the way at once, and the view follows it.
pub data Lift { view: F64 = 0.0, arrow: F64 = 0.0 }

// The view rises and falls gradually, since a jump would lose the player's bearings.
const seconds_to_lift = 0.12

pub fn Lift.after(self, elapsed: F64, size: Pixel) -> Lift {
  wanted = lift_wanted(size)
  Lift { view: mix(wanted, @view, (-elapsed / seconds_to_lift).exp()), arrow: wanted }
}

fn lift_wanted(size: Pixel) -> F64 {
  if game.phase != :aiming { return 0.0 }
  (some(bar), some(panel)) = (area_of(".top-bar"), area_of(".aiming")) else return 0.0
  arrow.lift_between(bar.high.y, panel.low.y, size).round()
}

pub fn next_shot(size: Pixel, exact_lift: Lift) -> Shot {
  // In whole pixels, the view comes to rest, and its frames needn't be painted.
  lift = Lift { ..exact_lift, view: exact_lift.view.round() }
  phase = game.phase
  match phase {
    :cellar | :riding => Shot { phase, size, lift, pose: riding_pose() }
    :aiming | :answer => Shot { phase, size, lift, pose: aiming_pose() }
    :clearing => Shot {
      phase,
      size,
      lift,
      pose: aiming_pose(),
      halt: game.halts.size - 1,
      hidden: over_map(),
      cleared: ease(0.0, 1.6, game.seconds),
    }
    :overview => overview_shot(size, lift)
    :replay => Shot { phase, size, lift, pose: pose_ahead() }
  }
}

// Where a part of the page lies, in the canvas's pixels, if it's there.
fn area_of(selector: Str) -> Area? {
  (box, canvas) = (try page.rect(selector), try page.rect("canvas"))
  low = vec2(box.x - canvas.x, box.y - canvas.y)
  Area { low, high: low + vec2(box.width, box.height) }
}

fn over_map() -> List<Area> {
  [".top-bar", ".hint"].filter_map(selector => area_of(selector))
}

fn pose_ahead() -> Pose { ride.pose_of(game.current) }

fn riding_pose() -> Pose {
  ahead = pose_ahead()
  if game.current.trip.guesses.is_empty() { return ahead }
  aiming_pose().mix(ahead, ease(0.0, ride.seconds_to_face_ahead, game.seconds))
}

// The player looks wherever the arrow points.
fn aiming_pose() -> Pose {
  route = game.current.trip.cave.passage.stations[..=game.current.trip.station()]
  Pose { eye: route[route.size - 1].in_meters(), aim: game.gaze.turned(survey.facing(route)) }
}

fn overview_shot(size: Pixel, lift: Lift) -> Shot {
  is_calm = Window.matches_media("(prefers-reduced-motion: reduce)")
  pulled_back = if is_calm { 1.0 } else { ease(0.0, 2.4, game.seconds) }
  Shot {
    phase: :overview,
    size,
    lift,
    pose: aiming_pose()
      .pulled_back(game.orbit.pose(game.bounds, size), game.bounds.center, pulled_back),
    halt: game.chosen_halt,
    hidden: over_map(),
    cleared: 1.0,
    pulled_back,
    peeled: if is_calm { 1.0 } else { ease(2.2, 4.2, game.seconds) },
  }
}

pub fn paint(pen: CanvasRenderingContext2D, shot: Shot) {
  camera = Camera(shot.pose, shot.size, lift: shot.lift.view)
  revealed = game.current.trip.revealed_line()
  lamplight.paint_darkness(pen, shot.size)
  if shot.cleared > 0.0 and revealed is some(route) {
    paint_glass(Sketch { pen, camera }, shot, route)
  }

  if shot.cleared < 1.0 {
    lamplight.paint(pen, camera, solids(camera), cleared: shot.cleared)
  }

  if shot.phase == :replay and revealed is some(route) {
    glass.paint_over_rock(Sketch { pen, camera }, route)
  }

  if game.current.answer() is not none { glass.paint_over_rock(Sketch { pen, camera }, none) }
  if shot.phase == :aiming {
    lamplight.paint(pen, Camera { ..camera, lift: shot.lift.arrow }, arrow.held(shot.pose))
  }
}

// The rock and the leader, as far as the lamp might show them.
fn solids(camera: Camera) -> List<Face> {
  var faces =
    lamplight.in_view(camera, leader.crawling(game.current.trip.cave.passage.stations, game.along))
  for section in game.scenery.around(game.station_in_view) {
    faces.append(lamplight.in_view(camera, section))
  }

  faces
}

fn paint_glass(sketch: Sketch, shot: Shot, route: [Vector]) {
  chart = Chart(game.halts[shot.halt], mix(100.0, game.felt_percent, shot.peeled))
  stretch = stretch_of(route, shot)
  halts = HaltsOnMap {
    places: game.current.trip.cave.halts.map(station => route[station]),
    chosen: shot.halt,
    names_all: not game.is_practice,
  }

  sketch.pen.save()
  glass.paint_ground(sketch, game.bounds, route, shot.pulled_back)
  if shot.peeled > 0.0 {
    glass.paint_imagined(sketch, chart, min(shot.peeled * 5.0, 1.0))
  }

  glass.paint_walls(sketch, route, game.scenery.rings, shot.pulled_back)
  glass.paint_route(sketch, route, max(shot.pulled_back, 0.5))
  glass.paint_stretch(sketch, stretch, shot.pulled_back)
  glass.paint_cellar(sketch)
  glass.paint_arrows(sketch, chart, shot.pulled_back)
  glass.paint_dots(sketch, halts)
  sheet = sketch.sheet(halts: halts.places, kept_clear: stretch, hidden: shot.hidden)
  glass.paint_names(sketch, sheet, halts, chart, imagined_name(shot))
  sketch.pen.restore()
}

// In practice, the stretch that led to the chosen halt stands out as the view pulls back.
fn stretch_of(route: [Vector], shot: Shot) -> [Vector] {
  if not (game.is_practice and shot.pulled_back > 0.0) { return [] }
  chosen = game.halts[shot.halt]
  route[chosen.known_at..chosen.route.size]
}

// The blue cellar has no name until it's halfway to its place.
fn imagined_name(shot: Shot) -> Text? {
  if shot.peeled > 0.5 { words.imagined_cellar(try game.outcome?.tendency) } else { none }
}
