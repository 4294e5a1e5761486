// Reads the canvas back. The camera is the page's own, which is tested by itself, and the places
// that it's pointed at are worked out by the tests.
import test_tabs { BrowserTab, TestColor, css, wait }
import vectors { vec2 }
import ../rules/aim { Aim, Vector }
import ../rules/cave { Bends }
import ../rules/score { Fix }
import ../rules/survey
import ../rules/tendency
import ../rules/trip { Halt }
import ../scene/camera { Camera, Pixel }
import ../scene/chart { Bounds, Orbit }

// The halts of a finished trip, given a turn, a tilt and a distance for each. Practice has to be in
// a cave that halts after every bend.
pub fn halts_of(
  seed: u32,
  bends: Bends,
  guesses: [(Int, Int, Int)],
  is_practice: Bool = false,
) -> List<Halt> {
  dug = cave.dig(seed, bends)
  stops = if is_practice { dug.leg_ends } else { dug.halts }
  List.filled_by(stops.size, i => {
    (turn, tilt, meters) = guesses[i]
    Halt {
      route: dug.passage.stations[..=stops[i]],
      guess: Fix { aim: Aim { turn: F64(turn), tilt: F64(tilt) }, meters },
      known_at: if is_practice and i > 0 { stops[i - 1] } else { 0 },
    }
  })
}

fn ahead(halts: [Halt]) -> F64 { survey.facing(halts[halts.size - 1].route) }

test "cave 7's halts have the stations and headings that were worked out by hand" {
  (two, three) = (halts_of(7, 2, [(0, 0, 1)]), halts_of(7, 3, [(0, 0, 1); 2]))
  expect (two + three).map(halt => halt.route.size - 1) == [120, 113, 160]
  expect ahead(two).is_near(-148.91, 0.01) and ahead(three).is_near(19.04, 0.01)
}

// The map opens facing ahead from the last halt, and looking down by this much.
const opening_tilt = -55.0

// Waits for the map to settle, and gives its camera. It may have been `turned` by some degrees.
pub fn overview(
  tab: BrowserTab,
  halts: [Halt],
  turned: F64 = 0.0,
  tilt: F64 = opening_tilt,
) -> Camera {
  wait(5s)
  box = tab.bounding_box(css("canvas"))
  size = vec2(box.width, box.height)
  orbit = Orbit { aim: Aim { turn: ahead(halts) + turned, tilt } }
  Camera(orbit.pose(Bounds(halts, F64(tendency.fit(halts).percent)), size), size)
}

// Drags the view by this many pixels.
pub fn drag(tab: BrowserTab, right: F64 = 0.0, up: F64 = 0.0) {
  tab.point_at(css("canvas"), 100.0, 300.0)
  tab.pointer_down()
  tab.point_at(css("canvas"), 100.0 + right, 300.0 - up)
  tab.pointer_up()
}

pub fn color_of(tab: BrowserTab, viewer: Camera, place: Vector) -> TestColor {
  pixel = viewer.project(place)
  tab.color_at(css("canvas"), pixel.x, pixel.y)
}

pub fn is_amber(color: TestColor) -> Bool { color.r > 220 and color.b < 150 }

pub fn is_blue(color: TestColor) -> Bool { color.b > 220 and color.r < 130 }

// Every other pixel along the lines of a 24-pixel grid. The route is 3 pixels wide, so no line like
// it can cross the grid unseen.
pub fn net_over(size: Pixel) -> List<Pixel> {
  var net = List<Pixel>()
  for y in 0..size.y.to_int_clamped() by 2 {
    for x in 0..size.x.to_int_clamped() by 2 {
      if x % 24 == 0 or y % 24 == 0 { net.push(vec2(F64(x), F64(y))) }
    }
  }

  net
}

// The canvas's color at every 24th pixel, across and down.
fn picture(tab: BrowserTab) -> List<TestColor> {
  box = tab.bounding_box(css("canvas"))
  var colors = List<TestColor>()
  for y in 0..box.height.to_int_clamped() by 24 {
    for x in 0..box.width.to_int_clamped() by 24 {
      colors.push(tab.color_at(css("canvas"), F64(x), F64(y)))
    }
  }

  colors
}

pub fn changes_picture(tab: BrowserTab, step: fn()) -> Bool {
  before = picture(tab)
  step()
  wait(1s)
  picture(tab) != before
}
