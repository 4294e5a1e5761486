// The routes and arrows that show once the rock has cleared, on the map and in the replay.
import test_tabs { BrowserTab, css, wait }
import vectors { vec2, vec3 }
import ./helpers/canvas { color_of, drag, halts_of, is_amber, is_blue, net_over, overview }
import ./helpers/playing {
  finish, open_at_halt, play, point, practice_to_end, practice_to_halt, ride_on,
}
import ./rules/aim { Vector }
import ./rules/cave
import ./rules/logbook
import ./rules/outing
import ./rules/tendency
import ./scene/camera { Camera, Pixel }
import ./scene/ride

with test_tabs

test "the rock is solid until the guess is in, and then it clears" {
  set_time_limit(120s)
  tab = open_at_halt()
  tab.type("Turn", "-90")
  wait(1s)
  expect tab.color_at(css("canvas"), 420.0, 225.0).r > 80
  tab.click("Point")
  wait(2s)
  expect tab.color_at(css("canvas"), 420.0, 225.0).r < 10
}

test "when the rock clears, an exact arrow is pointing straight at the cellar" {
  set_time_limit(120s)
  tab = open_at_halt()
  point(tab, -98, 19, 18)
  wait(2s)

  // The guess's dot covers the hole, and the shaft hangs straight below it. The slider's whole
  // degrees leave the shaft a pixel to the left.
  expect is_blue(tab.color_at(css("canvas"), 450.0, 300.0))
  for y in [350.0, 380.0, 410.0] { expect tab.color_at(css("canvas"), 449.0, y).r > 110 }
}

test "at the last guess of practice, the rock clears on that halt's arrow" {
  set_time_limit(120s)
  tab = practice_to_halt()
  point(tab, 0, 0, 10)
  ride_on(tab)
  point(tab, -98, 19, 18)
  wait(2s)
  expect is_blue(tab.color_at(css("canvas"), 450.0, 300.0))
}

test "the canvas shows the route that was traveled, the imagined one and the arrow" {
  set_time_limit(120s)
  tab = open_at_halt()
  finish(tab, -140, 0, 10)
  tab.resize(1280, 800)
  halts = halts_of(7, 2, [(-140, 0, 10)])
  viewer = overview(tab, halts)

  stations = cave.dig(7, 2).passage.stations
  for i in 8..=116 by 6 {
    expect is_amber(color_of(tab, viewer, stations[i].in_meters()))
  }

  for i in 130..=138 { expect color_of(tab, viewer, stations[i].in_meters()).r < 45 }

  // The caver is at (-15.61, 6.60) and faces -149°, so the arrow runs 71° east of north.
  expect is_blue(color_of(tab, viewer, vec3(-6.63, 9.68, -5.70)))
  expect not is_blue(color_of(tab, viewer, vec3(-5.78, 9.97, -5.70)))

  imagined = tendency.imagined(halts[0].route, F64(tendency.fit(halts).percent))
  for i in 0..=48 by 6 {
    color = color_of(tab, viewer, imagined[i])
    expect color.b > color.r + 25
  }
}

// How many pixels it is to the nearest part of a line.
fn gap_to(line: [Pixel], pixel: Pixel) -> F64 {
  var least = F64.infinity()
  for i in 1..line.size {
    (from, step) = (line[i - 1], line[i] - line[i - 1])
    share = ((pixel - from).dot(step) / max(step.length_squared(), 1e-9)).clamp(0.0, 1.0)
    least = min(least, (from + step * share - pixel).length())
  }

  least
}

fn expect_no_other_amber(tab: BrowserTab, viewer: Camera, route: [Vector]) {
  line = route.map(place => viewer.project(place))
  nearest = route.map(place => viewer.relative(place).z).min() else panic("no route")
  meter = viewer.focal_length / nearest
  (house, rooftop) = (viewer.project(vec3(0.0, 0.0, 1.5)), viewer.project(vec3(0.0, 0.0, 5.0)))
  var caught = 0
  for pixel in net_over(viewer.size) {
    if (pixel - house).length() < 3.4 * meter or is_in_name(rooftop, pixel) { continue }
    color = tab.color_at(css("canvas"), pixel.x, pixel.y)

    // The walls are a fainter amber than the center line.
    if color.r > color.b + 10 { expect gap_to(line, pixel) < 1.8 * meter + 2.0 }
    if is_amber(color) {
      expect gap_to(line, pixel) < 3.0
      caught += 1
    }
  }

  expect caught > 20
}

fn is_in_name(of: Pixel, pixel: Pixel) -> Bool {
  (pixel.x - of.x).abs() < 26.0 and 8.0 < of.y - pixel.y < 28.0
}

test "a long route is drawn with every stride, and with nothing else" {
  set_time_limit(240s)
  bends: cave.Bends = each(7, 12)
  dug = cave.dig(7, bends)
  guesses = [(90, 0, 5); 3]
  halts = halts_of(7, bends, guesses)
  route = halts[2].route.map(station => station.in_meters())
  tab = play(bends, guesses)
  expect_no_other_amber(tab, overview(tab, halts), route)

  // A halt's dot covers the strides next to it. Names and arrows cover others, but not from all
  // sides.
  tab.resize(1600, 1200)
  var unseen = List<Vector>()
  for i in 1..route.size {
    middle = route[i - 1].mix(route[i], 0.5)
    if dug.halts.all(halt => (route[halt] - middle).length() > 0.6) { unseen.push(middle) }
  }

  for side in 0..4 {
    viewer = overview(tab, halts, turned: 90.0 * F64(side))
    unseen.retain(place => not is_amber(color_of(tab, viewer, place)))
    drag(tab, right: 300.0)
  }

  expect unseen == []
}

test "the replay shows the route as one line along the floor, with no rings" {
  set_time_limit(120s)
  tab = open_at_halt()
  finish(tab, 0, 0, 10)
  tab.click("Ride it again")
  tab.click("Pause")
  tab.resize(480, 320)
  wait(1s)

  // The replay starts at the foot of the shaft, with the cellar behind.
  var paused = outing.Outing(7, logbook.Logbook())
  paused.climb_down()
  paused.ride_to(F64(cave.foot_of_shaft))
  viewer = Camera(ride.pose_of(paused), vec2(480.0, 320.0))
  rope = cave.dig(7, 2).passage.stations[31..=120].map(at => at.in_meters() - vec3(0.0, 0.0, 0.8))
  for place in rope[6..30] { expect is_amber(color_of(tab, viewer, place)) }

  // The dimmed rock is never this bright, and even a faint ring would be.
  line = rope.map(place => viewer.project(place))
  for pixel in net_over(viewer.size) {
    if tab.color_at(css("canvas"), pixel.x, pixel.y).r > 125 { expect gap_to(line, pixel) < 3.0 }
  }
}

test "after practice, the stretch that led to the chosen halt stands out" {
  set_time_limit(120s)
  tab = practice_to_halt(bends: 4)
  guesses = [(64, 0, 1), (144, 0, 1), (-124, 0, 1), (106, 0, 1)]
  _ = practice_to_end(tab, guesses)
  tab.resize(1600, 1200)
  halts = halts_of(7, 4, guesses, is_practice: true)

  // The results open at halt 3. A few strides are under dots, names and arrows.
  for chosen in [2, 0, 3] {
    if chosen != 2 { tab.click(css("[role=tab]:nth-child({chosen + 1})")) }
    viewer = overview(tab, halts)
    for leg, halt in halts {
      stretch = halt.route[halt.known_at..halt.route.size - 1]
      colors = stretch.map(at => color_of(tab, viewer, at.in_meters()))
      lit = colors.count(color => if leg == chosen {
        color.b > 220 and color.r > 220
      } else {
        is_amber(color)
      })

      expect lit * 10 >= colors.size * 7
    }
  }
}
