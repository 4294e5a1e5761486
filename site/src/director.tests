// These read the transparent cave back from the canvas. The camera is the page's own, which is
// tested by itself, and the places that it's pointed at are worked out here.
import test_tabs { BrowserTab, TestColor, css, wait }
import vectors { vec2, vec3 }
import extra/gestures
import ./helpers/playing {
  finish, open_at_halt, open_game, play, point, practice_to_end, practice_to_halt, ride_on,
  ride_to_halt, scores, set_guess,
}
import ./rules/aim { Aim }
import ./rules/cave
import ./rules/logbook
import ./rules/outing
import ./rules/score { Fix }
import ./rules/tendency
import ./rules/trip { Halt }
import ./scene/chart { Bounds, Orbit }

fn halt_at(bends: cave.Bends, station: Int, turn: F64, meters: score.Meters) -> Halt {
  route = cave.dig(7, bends).passage.stations
  Halt { route: route[..=station], guess: Fix { aim: Aim { turn }, meters } }
}

fn overview(tab: BrowserTab, halts: [Halt], from: Aim) -> Camera {
  wait(5s)
  box = tab.bounding_box(css("canvas"))
  size = vec2(box.width, box.height)
  Camera(Orbit { aim: from }.pose(Bounds(halts, F64(tendency.fit(halts).percent)), size), size)
}

fn color_of(tab: BrowserTab, viewer: Camera, place: Vector) -> TestColor {
  pixel = viewer.project(place)
  tab.color_at(css("canvas"), pixel.x, pixel.y)
}

fn is_amber(color: TestColor) -> Bool { color.r > 220 and color.b < 150 }

fn is_blue(color: TestColor) -> Bool { color.b > 220 and color.r < 130 }

test "the canvas shows the route that was traveled, the imagined one and the arrow" with test_tabs {
  set_time_limit(120s)
  tab = open_at_halt()
  finish(tab, -140, 0, 10)
  tab.resize(1280, 800)
  halt = halt_at(2, 120, -140.0, 10)
  viewer = overview(tab, [halt], Aim { turn: -148.91, tilt: -55.0 })

  stations = cave.dig(7, 2).passage.stations
  for i in 8..=116 by 6 {
    expect is_amber(color_of(tab, viewer, stations[i].in_meters()))
  }

  for i in 130..=138 { expect color_of(tab, viewer, stations[i].in_meters()).r < 45 }

  // The caver is at (-15.61, 6.60) and faces -149°, so the arrow runs 71° east of north.
  expect is_blue(color_of(tab, viewer, vec3(-6.63, 9.68, -5.70)))
  expect not is_blue(color_of(tab, viewer, vec3(-5.78, 9.97, -5.70)))

  imagined = tendency.imagined(halt.route, F64(tendency.fit([halt]).percent))
  for i in 0..=48 by 6 {
    color = color_of(tab, viewer, imagined[i])
    expect color.b > color.r + 25
  }
}

// How many pixels it is to the nearest part of a line.
fn gap_to(line: [Pixel], pixel: Pixel) -> F64 {
  var least = F64.infinity()
  for i in 1..line.size {
    (from, step) = (line[i - 1], line[i] - line[i - 1])
    share = ((pixel - from).dot(step) / max(step.length_squared(), 1e-9)).clamp(0.0, 1.0)
    least = min(least, (from + step * share - pixel).length())
  }

  least
}

// Every other pixel along the lines of a 24-pixel grid. The route is 3 pixels wide, so no line like
// it can cross the grid unseen.
fn net_over(size: Pixel) -> List<Pixel> {
  var net = List<Pixel>()
  for y in 0..size.y.to_int_clamped() by 2 {
    for x in 0..size.x.to_int_clamped() by 2 {
      if x % 24 == 0 or y % 24 == 0 { net.push(vec2(F64(x), F64(y))) }
    }
  }

  net
}

fn expect_no_other_amber(tab: BrowserTab, viewer: Camera, route: [Vector]) {
  line = route.map(place => viewer.project(place))
  nearest = route.map(place => viewer.relative(place).z).min() else panic("no route")
  meter = viewer.focal_length / nearest
  (house, rooftop) = (viewer.project(vec3(0.0, 0.0, 1.5)), viewer.project(vec3(0.0, 0.0, 5.0)))
  var caught = 0
  for pixel in net_over(viewer.size) {
    if (pixel - house).length() < 3.4 * meter or is_in_label(rooftop, pixel) { continue }
    color = tab.color_at(css("canvas"), pixel.x, pixel.y)

    // The walls are a fainter amber than the center line.
    if color.r > color.b + 10 { expect gap_to(line, pixel) < 1.8 * meter + 2.0 }
    if is_amber(color) {
      expect gap_to(line, pixel) < 3.0
      caught += 1
    }
  }

  expect caught > 20
}

fn is_in_label(of: Pixel, pixel: Pixel) -> Bool {
  (pixel.x - of.x).abs() < 26.0 and 8.0 < of.y - pixel.y < 28.0
}

test "a long route is drawn with every stride, and with nothing else" with test_tabs {
  set_time_limit(240s)
  bends: cave.Bends = each(7, 12)
  dug = cave.dig(7, bends)
  halts = dug.halts.map(station => halt_at(bends, station, 90.0, 5))
  route = halts[2].route.map(station => station.in_meters())
  tab = play(bends, [(90, 0, 5); 3])
  ahead = survey.facing(halts[2].route)
  expect_no_other_amber(tab, overview(tab, halts, Aim { turn: ahead, tilt: -55.0 }), route)

  // A halt's dot covers the strides next to it. Labels and arrows cover others, but not from all
  // sides.
  tab.resize(1600, 1200)
  var unseen = List<Vector>()
  for i in 1..route.size {
    middle = route[i - 1].mix(route[i], 0.5)
    if dug.halts.all(halt => (route[halt] - middle).length() > 0.6) { unseen.push(middle) }
  }

  for side in 0..4 {
    viewer = overview(tab, halts, Aim { turn: ahead + 90.0 * F64(side), tilt: -55.0 })
    unseen.retain(place => not is_amber(color_of(tab, viewer, place)))
    tab.point_at(css("canvas"), 100.0, 300.0)
    tab.pointer_down()
    tab.point_at(css("canvas"), 400.0, 300.0)
    tab.pointer_up()
  }

  expect unseen == []
}

test "choosing a halt shows its arrow, and the cave turns and zooms" with test_tabs {
  set_time_limit(120s)
  tab = open_at_halt(bends: 3)
  point(tab, -20, 0, 10)
  ride_to_halt(tab)
  finish(tab, 91, 0, 20)
  halts = [halt_at(3, 113, -20.0, 10), halt_at(3, 160, 91.0, 20)]

  // The first halt is at (-14.37, 2.92) and faces -160°, so its arrow runs due south.
  on_first_arrow = vec3(-14.38, -2.0, -4.24)
  expect not is_blue(
    color_of(tab, overview(tab, halts, Aim { turn: 19.04, tilt: -55.0 }), on_first_arrow)
  )

  tab.click(css("[role=tab]:first-child"))
  tab.point_at(css("canvas"), 100.0, 300.0)
  tab.pointer_down()
  tab.point_at(css("canvas"), 300.0, 400.0)
  tab.pointer_up()
  turned = overview(tab, halts, Aim { turn: 79.04, tilt: -85.0 })
  expect is_blue(color_of(tab, turned, on_first_arrow))

  tab.press_in(css("canvas"), "+")
  wait(1s)
  step = gestures.key(KeyEvent { key: "+", target_is_self: true }, 1.0, 1.0) else panic("no zoom")
  zoomed = Camera { ..turned, focal_length: turned.focal_length * step.scale }
  expect step.scale > 1.0 and is_blue(color_of(tab, zoomed, on_first_arrow))
}

// The canvas's color at every 24th pixel, across and down.
fn picture(tab: BrowserTab) -> List<TestColor> {
  box = tab.bounding_box(css("canvas"))
  var colors = List<TestColor>()
  for y in 0..box.height.to_int_clamped() by 24 {
    for x in 0..box.width.to_int_clamped() by 24 {
      colors.push(tab.color_at(css("canvas"), F64(x), F64(y)))
    }
  }

  colors
}

fn changes_picture(tab: BrowserTab, step: fn()) -> Bool {
  before = picture(tab)
  step()
  wait(1s)
  picture(tab) != before
}

fn drag_up(tab: BrowserTab, pixels: F64) {
  tab.point_at(css("canvas"), 100.0, 300.0)
  tab.pointer_down()
  tab.point_at(css("canvas"), 100.0, 300.0 - pixels)
  tab.pointer_up()
}

test "the map pulls back by degrees, unless the browser asks for reduced motion" with test_tabs {
  set_time_limit(120s)
  is_reduced = each(false, true)
  tab = open_at_halt()
  tab.set_reduced_motion(is_reduced)
  finish(tab, -122, 15, 10)
  wait(1s)
  expect changes_picture(tab, () => wait(5s)) == not is_reduced
}

test "the map zooms only so far either way, and tilts no further than level" with test_tabs {
  set_time_limit(240s)
  tab = open_at_halt()
  finish(tab, -122, 15, 10)
  wait(5s)
  for key in ["+", "-"] {
    expect changes_picture(tab, () => {
      for _ in 0..30 { tab.press_in(css("canvas"), key) }
    })

    expect not changes_picture(tab, () => tab.press_in(css("canvas"), key))
  }

  expect changes_picture(tab, () => drag_up(tab, 250.0))
  expect not changes_picture(tab, () => drag_up(tab, 250.0))
}

test "when the rock clears, an exact arrow is pointing straight at the cellar" with test_tabs {
  set_time_limit(120s)
  tab = open_at_halt()
  point(tab, -98, 19, 18)
  wait(2s)

  // The guess's dot covers the hole, and the shaft hangs straight below it. The slider's whole
  // degrees leave the shaft a pixel to the left.
  expect is_blue(tab.color_at(css("canvas"), 450.0, 300.0))
  for y in [350.0, 380.0, 410.0] { expect tab.color_at(css("canvas"), 449.0, y).r > 110 }
}

// How many pixels wide the blue cellar's name is, after an arrow that's true from above. Both
// cellars are then in one place, so that name is written under the roof, and the amber one over it.
fn width_of_blue_name(tilt: Int) -> Int {
  tab = open_at_halt()
  finish(tab, -98, tilt, 1)
  tab.resize(1280, 600)
  halt = halt_at(2, 120, -98.0, 1)
  roof = overview(tab, [halt], Aim { turn: -148.91, tilt: -55.0 }).project(vec3(0.0, 0.0, 5.0))
  var inked = List<Int>()
  for x in -70..=70 {
    if [17.0, 19.0].any(
      down => is_blue(tab.color_at(css("canvas"), roof.x + F64(x), roof.y + down))
    ) {
      inked.push(x)
    }
  }

  inked[inked.size - 1] - inked[0]
}

test "the blue cellar gets the shorter name when the habit can't be told" with test_tabs {
  set_time_limit(120s)

  // The miss comes first, so that both trips have 2 bends.
  (nearest_fit, as_you_felt_it) = (width_of_blue_name(90), width_of_blue_name(19))
  expect 50 < nearest_fit < as_you_felt_it - 5
}

test "the replay shows the route as one line along the floor, with no rings" with test_tabs {
  set_time_limit(120s)
  tab = open_at_halt()
  finish(tab, 0, 0, 10)
  tab.click("Ride it again")
  tab.click("Pause")
  tab.resize(480, 320)
  wait(1s)

  // The replay starts at the foot of the shaft, with the cellar behind.
  var paused = outing.Outing(7, logbook.Logbook())
  paused.climb_down()
  paused.ride_to(F64(cave.foot_of_shaft))
  viewer = Camera(ride.pose_of(paused), vec2(480.0, 320.0))
  rope = cave.dig(7, 2).passage.stations[31..=120].map(at => at.in_meters() - vec3(0.0, 0.0, 0.8))
  for place in rope[6..30] { expect is_amber(color_of(tab, viewer, place)) }

  // The dimmed rock is never this bright, and even a faint ring would be.
  line = rope.map(place => viewer.project(place))
  for pixel in net_over(viewer.size) {
    if tab.color_at(css("canvas"), pixel.x, pixel.y).r > 125 { expect gap_to(line, pixel) < 3.0 }
  }
}

// The camera at the first halt of practice in cave 7, looking this way from straight ahead.
fn at_first_halt(turn: F64, tilt: F64, size: Pixel) -> Camera {
  route = cave.dig(7, 2).passage.stations[..=78]
  aim = Aim { turn, tilt }.turned(survey.facing(route))
  Camera(Pose { eye: route[78].in_meters(), aim }, size)
}

// Whether the dot in the cellar's hole is there. Lit rock is never this color. The house's walls
// lie over it, which can round its blue down.
fn shows_hole(tab: BrowserTab, viewer: Camera) -> Bool {
  color = color_of(tab, viewer, vec3(0.0, 0.0, 0.0))
  color.r == 255 and color.g == 194 and 100 <= color.b <= 102
}

test "in practice, the cellar shows from the guess until riding on, with no route" with test_tabs {
  set_time_limit(120s)
  tab = practice_to_halt()
  tab.resize(320, 520)
  viewer = at_first_halt(-138.0, 17.0, vec2(320.0, 520.0))
  set_guess(tab, -138, 17, 15)
  wait(2s)
  expect not shows_hole(tab, viewer)
  point(tab, 180, 0, 10)
  wait(3s)
  expect shows_hole(tab, viewer)

  // The dimmed rock is never this bright, so only the house and its name are drawn over it.
  (house, meter) = (viewer.project(vec3(0.0, 0.0, 2.5)), viewer.focal_length / 15.0)
  for pixel in net_over(viewer.size) {
    if (pixel - house).length() < 4.5 * meter { continue }
    expect tab.color_at(css("canvas"), pixel.x, pixel.y).r <= 125
  }

  // The view has hardly moved by the next frame.
  tab.set_frame_rate(60)
  tab.click("Ride on")
  wait(40ms)
  expect not shows_hole(tab, viewer) and color_of(tab, viewer, vec3(0.0, 0.0, 0.0)).r > 80
}

test "in practice, the view turns to the cellar by degrees" with test_tabs {
  set_time_limit(120s)
  tab = practice_to_halt()
  set_guess(tab, 180, 17, 10)
  wait(2s)
  tab.set_frame_rate(20)
  tab.click("Point")
  wait(100ms)
  size = vec2(900.0, 600.0)
  expect shows_hole(tab, at_first_halt(180.0, 17.0, size))
  wait(750ms)
  expect [-166.0, -164.0, -162.0, -160.0, -158.0, -156.0, -154.0].any(
    turn => shows_hole(tab, at_first_halt(turn, 17.0, size))
  )
  wait(2s)
  expect shows_hole(tab, at_first_halt(-138.0, 17.0, size))
}

test "in practice, P doesn't pause a halt, and no drag or P changes an answer" with test_tabs {
  set_time_limit(120s)
  tab = practice_to_halt()
  tab.press("p")
  expect not tab.is_visible("Resume") and changes_picture(tab, () => set_guess(tab, 180, 0, 10))
  tab.click("Point")
  wait(5s)
  screen = tab.screen()
  expect not changes_picture(tab, () => {
    drag_up(tab, 100.0)
    tab.press("p")
  })

  expect tab.screen() == screen and tab.has_text(css(".answer"), "Your arrow was 45° off.")
}

test "after practice, the stretch that led to the chosen halt stands out" with test_tabs {
  set_time_limit(120s)
  tab = practice_to_halt(bends: 4)
  _ = practice_to_end(tab, [(64, 0, 1), (144, 0, 1), (-124, 0, 1), (106, 0, 1)])
  tab.resize(1600, 1200)
  ends = cave.dig(7, 4).leg_ends
  starts = [0] + ends
  halts = List.filled_by(4, i => Halt {
    ..halt_at(4, ends[i], [64.0, 144.0, -124.0, 106.0][i], 1),
    known_at: starts[i],
  })

  // The results open at halt 3. A few strides are under dots, names and arrows.
  route = halts[3].route
  for chosen in [2, 0, 3] {
    if chosen != 2 { tab.click(css("[role=tab]:nth-child({chosen + 1})")) }
    viewer = overview(tab, halts, Aim { turn: survey.facing(route), tilt: -55.0 })
    for leg in 0..4 {
      colors = route[starts[leg]..ends[leg]].map(at => color_of(tab, viewer, at.in_meters()))
      lit = colors.count(color => if leg == chosen {
        color.b > 220 and color.r > 220
      } else {
        is_amber(color)
      })

      expect lit * 10 >= colors.size * 7
    }
  }
}

test "no name covers the stretch that stands out, at any of 12 halts" with test_tabs {
  set_time_limit(240s)
  tab = practice_to_halt(bends: 12)
  _ = practice_to_end(tab, [(0, 0, 10); 12])
  ends = cave.dig(7, 12).leg_ends
  starts = [0] + ends
  halts = List.filled_by(12, i => Halt { ..halt_at(12, ends[i], 0.0, 10), known_at: starts[i] })
  route = halts[11].route
  for (width, height) in [(1280, 800), (320, 256)] {
    tab.resize(width, height)
    viewer = overview(tab, halts, Aim { turn: survey.facing(route), tilt: -55.0 })
    for chosen in 0..12 {
      tab.click(css("[role=tab]:nth-child({chosen + 1})"))
      wait(500ms)

      // A name's letters have a dark edge. The arrow and the cellar's house are bright.
      colors = route[starts[chosen]..=ends[chosen]].map(at => color_of(tab, viewer, at.in_meters()))
      expect colors.all(color => color.g > 180)
    }
  }
}

test "at the last guess of practice, the rock clears on that halt's arrow" with test_tabs {
  set_time_limit(120s)
  tab = practice_to_halt()
  point(tab, 0, 0, 10)
  ride_on(tab)
  point(tab, -98, 19, 18)
  wait(2s)
  expect is_blue(tab.color_at(css("canvas"), 450.0, 300.0))
}

// Plays an ordinary trip in a window of this size, and returns where its halts' dots settle.
fn dots_after(
  tab: BrowserTab,
  seed: u32,
  bends: cave.Bends,
  guesses: [(Int, Int, Int)],
) -> List<Pixel> {
  dug = cave.dig(seed, bends)
  var halts = List<Halt>()
  tab.click("Climb down")
  for i, (turn, tilt, meters) in guesses {
    ride_to_halt(tab)
    point(tab, turn, tilt, meters)
    halts.push(Halt {
      route: dug.passage.stations[..=dug.halts[i]],
      guess: Fix { aim: Aim { turn: F64(turn), tilt: F64(tilt) }, meters },
    })
  }

  wait(3s)
  viewer = overview(tab, halts, Aim { turn: survey.facing(halts[2].route), tilt: -55.0 })
  dug.halts.map(station => viewer.project(dug.passage.stations[station].in_meters()))
}

// On an ordinary trip's map, only the halts' dots and names are this white.
fn is_white(tab: BrowserTab, pixel: Pixel) -> Bool {
  color = tab.color_at(css("canvas"), pixel.x, pixel.y)
  color.r > 240 and color.b > 240
}

// The whole dot shows, and there are letters beside it that are nearer to it than to the others.
fn expect_named(tab: BrowserTab, dots: [Pixel], halt: Int) {
  dot = dots[halt]
  for x in [-2.5, 0.0, 2.5] {
    for y in [-2.5, 0.0, 2.5] { expect is_white(tab, dot + vec2(x, y)) }
  }

  size = tab.bounding_box(css("canvas"))
  var inked = 0
  for y in -24..=24 by 4 {
    for x in -30..=30 {
      pixel = dot + vec2(F64(x), F64(y))
      gap = (pixel - dot).length()
      if not (0.0 <= pixel.x < size.width and 0.0 <= pixel.y < size.height) { continue }
      if gap < 8.0 or dots.any(other => (pixel - other).length() < gap - 0.01) { continue }
      if is_white(tab, pixel) { inked += 1 }
    }
  }

  expect inked >= 4
}

test "on a phone, three halts that are close together each show beside their own name"
    with test_tabs {
  set_time_limit(240s)
  tab = open_game(bends: 7, cave: 5)
  tab.resize(390, 664)
  dots = dots_after(tab, 5, 7, [(139, 28, 21), (-155, 16, 36), (-37, 27, 27)])
  expect scores(tab) == ["Direction 65 / 100", "Distance 100 / 100"]
  for halt in 0..3 { expect_named(tab, dots, halt) }
}

test "on a phone, the chosen halt is named, and no name is under the top bar" with test_tabs {
  set_time_limit(240s)
  (bends, width, height) = each((12, 320, 480), (12, 360, 640), (7, 844, 340))
  tab = open_game(bends: bends)
  tab.resize(width, height)
  dots = dots_after(tab, 7, bends, [(150, 15, 20); 3])
  (bar, map) = (tab.bounding_box(css(".top-bar")), tab.bounding_box(css("canvas")))
  for halt in 0..3 {
    tab.click(css("[role=tab]:nth-child({halt + 1})"))
    wait(500ms)
    expect_named(tab, dots, halt)
    for y in 0..(bar.height - map.y).to_int_clamped() by 6 {
      for x in 0..width by 3 { expect not is_white(tab, vec2(F64(x), F64(y))) }
    }
  }
}
