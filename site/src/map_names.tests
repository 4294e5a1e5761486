// The names on the map, read back from the canvas. Their rules are tested in scene/lettering.tests.
import test_tabs { BrowserTab, css, wait }
import vectors { vec2, vec3 }
import ./helpers/canvas { color_of, halts_of, is_blue, overview }
import ./helpers/playing {
  finish, open_at_halt, open_game, point, practice_to_end, practice_to_halt, ride_to_halt, scores,
}
import ./rules/cave
import ./scene/camera { Pixel }

with test_tabs

// Plays an ordinary trip from the first screen, and returns where its halts' dots settle.
fn dots_after(
  tab: BrowserTab,
  seed: u32,
  bends: cave.Bends,
  guesses: [(Int, Int, Int)],
) -> List<Pixel> {
  tab.click("Climb down")
  for (turn, tilt, meters) in guesses {
    ride_to_halt(tab)
    point(tab, turn, tilt, meters)
  }

  wait(3s)
  halts = halts_of(seed, bends, guesses)
  viewer = overview(tab, halts)
  halts.map(halt => viewer.project(halt.route[halt.route.size - 1].in_meters()))
}

// On an ordinary trip's map, only the halts' dots and names are this white.
fn is_white(tab: BrowserTab, pixel: Pixel) -> Bool {
  color = tab.color_at(css("canvas"), pixel.x, pixel.y)
  color.r > 240 and color.b > 240
}

// The whole dot shows, and there are letters beside it that are nearer to it than to the others.
fn expect_named(tab: BrowserTab, dots: [Pixel], halt: Int) {
  dot = dots[halt]
  for x in [-2.5, 0.0, 2.5] {
    for y in [-2.5, 0.0, 2.5] { expect is_white(tab, dot + vec2(x, y)) }
  }

  size = tab.bounding_box(css("canvas"))
  var inked = 0
  for y in -24..=24 by 4 {
    for x in -30..=30 {
      pixel = dot + vec2(F64(x), F64(y))
      gap = (pixel - dot).length()
      if not (0.0 <= pixel.x < size.width and 0.0 <= pixel.y < size.height) { continue }
      if gap < 8.0 or dots.any(other => (pixel - other).length() < gap - 0.01) { continue }
      if is_white(tab, pixel) { inked += 1 }
    }
  }

  expect inked >= 4
}

test "on a phone, three halts that are close together each show beside their own name" {
  set_time_limit(240s)
  tab = open_game(bends: 7, cave: 5)
  tab.resize(390, 664)
  dots = dots_after(tab, 5, 7, [(139, 28, 21), (-155, 16, 36), (-37, 27, 27)])
  expect scores(tab) == ["Direction 65 / 100", "Distance 100 / 100"]
  for halt in 0..3 { expect_named(tab, dots, halt) }
}

test "on a phone, the chosen halt is named, and no name is under the top bar" {
  set_time_limit(240s)
  (bends, width, height) = each((12, 320, 480), (12, 360, 640), (7, 844, 340))
  tab = open_game(bends: bends)
  tab.resize(width, height)
  dots = dots_after(tab, 7, bends, [(150, 15, 20); 3])
  (bar, map) = (tab.bounding_box(css(".top-bar")), tab.bounding_box(css("canvas")))
  for halt in 0..3 {
    tab.click(css("[role=tab]:nth-child({halt + 1})"))
    wait(500ms)
    expect_named(tab, dots, halt)
    for y in 0..(bar.height - map.y).to_int_clamped() by 6 {
      for x in 0..width by 3 { expect not is_white(tab, vec2(F64(x), F64(y))) }
    }
  }
}

test "no name covers the stretch that stands out, at any of 12 halts" {
  set_time_limit(240s)
  tab = practice_to_halt(bends: 12)
  guesses = [(0, 0, 10); 12]
  _ = practice_to_end(tab, guesses)
  halts = halts_of(7, 12, guesses, is_practice: true)
  for (width, height) in [(1280, 800), (320, 256)] {
    tab.resize(width, height)
    viewer = overview(tab, halts)
    for chosen, halt in halts {
      tab.click(css("[role=tab]:nth-child({chosen + 1})"))
      wait(500ms)

      // A name's letters have a dark edge. The arrow and the cellar's house are bright.
      colors = halt.route[halt.known_at..].map(at => color_of(tab, viewer, at.in_meters()))
      expect colors.all(color => color.g > 180)
    }
  }
}

// How many pixels wide the blue cellar's name is, after an arrow that's true from above. Both
// cellars are then in one place, so that name is written under the roof, and the amber one over it.
fn width_of_blue_name(tilt: Int) -> Int {
  tab = open_at_halt()
  finish(tab, -98, tilt, 1)
  tab.resize(1280, 600)
  roof = overview(tab, halts_of(7, 2, [(-98, tilt, 1)])).project(vec3(0.0, 0.0, 5.0))
  var inked = List<Int>()
  for x in -70..=70 {
    if [17.0, 19.0].any(
      down => is_blue(tab.color_at(css("canvas"), roof.x + F64(x), roof.y + down))
    ) {
      inked.push(x)
    }
  }

  inked[inked.size - 1] - inked[0]
}

test "the blue cellar gets the shorter name when the habit can't be told" {
  set_time_limit(120s)

  // The miss comes first, so that both trips have 2 bends.
  (nearest_fit, as_you_felt_it) = (width_of_blue_name(90), width_of_blue_name(19))
  expect 50 < nearest_fit < as_you_felt_it - 5
}
