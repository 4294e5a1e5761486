// These read the transparent cave back from the canvas. The camera is the page's own, which is
// tested by itself, and the places that it's pointed at are worked out here.
import test_tabs { BrowserTab, TestColor, css, wait }
import vectors { vec2, vec3 }
import extra/gestures
import ./playing { finish, open_at_halt, ride_to_halt, set_guess }
import ./rules/aim { Aim }
import ./rules/cave
import ./rules/score { Fix }
import ./rules/tendency
import ./rules/trip { Halt }
import ./scene/chart { Bounds, Orbit }

fn halt_at(bends: cave.Bends, station: Int, turn: F64, meters: score.Meters) -> Halt {
  route = cave.dig(7, bends).passage.stations
  Halt { route: route[..=station], guess: Fix { aim: Aim { turn }, meters } }
}

fn overview(tab: BrowserTab, halts: [Halt], from: Aim) -> Camera {
  wait(5s)
  box = tab.bounding_box(css("canvas"))
  size = vec2(box.width, box.height)
  Camera(Orbit { aim: from }.pose(Bounds(halts, F64(tendency.fit(halts).percent)), size), size)
}

fn color_of(tab: BrowserTab, viewer: Camera, place: Vector) -> TestColor {
  pixel = viewer.project(place)
  tab.color_at(css("canvas"), pixel.x, pixel.y)
}

fn is_amber(color: TestColor) -> Bool { color.r > 220 and color.b < 150 }

fn is_blue(color: TestColor) -> Bool { color.b > 220 and color.r < 130 }

test "the canvas shows the route that was traveled, the imagined one and the arrow" with test_tabs {
  set_time_limit(120s)
  tab = open_at_halt()
  finish(tab, 150, 0, 10)
  tab.resize(1280, 800)
  halt = halt_at(2, 102, 150.0, 10)
  viewer = overview(tab, [halt], Aim { turn: 122.05, tilt: -55.0 })

  stations = cave.dig(7, 2).passage.stations
  for i in 8..=98 by 6 {
    expect is_amber(color_of(tab, viewer, stations[i].in_meters()))
  }

  for i in 112..=120 { expect color_of(tab, viewer, stations[i].in_meters()).r < 45 }

  // The caver is at (12.33, 11.48) and faces 122°, so the arrow runs almost due west.
  expect is_blue(color_of(tab, viewer, vec3(2.84, 11.82, -7.34)))
  expect not is_blue(color_of(tab, viewer, vec3(1.94, 11.85, -7.34)))

  imagined = tendency.imagined(halt.route, F64(tendency.fit([halt]).percent))
  for i in 0..=48 by 6 {
    color = color_of(tab, viewer, imagined[i])
    expect color.b > color.r + 25
  }
}

test "choosing a halt shows its arrow, and the cave turns and zooms" with test_tabs {
  set_time_limit(120s)
  tab = open_at_halt(bends: 3)
  set_guess(tab, -5, 0, 10)
  tab.click("Point")
  ride_to_halt(tab)
  finish(tab, 130, 0, 20)
  halts = [halt_at(3, 99, -5.0, 10), halt_at(3, 155, 130.0, 20)]

  // The first halt is at (-9.34, 3.96) and faces -175°, so its arrow runs due south.
  on_first_arrow = vec3(-9.33, -1.0, -4.34)
  expect not is_blue(
    color_of(tab, overview(tab, halts, Aim { turn: -17.05, tilt: -55.0 }), on_first_arrow)
  )

  tab.click(css("[role=tab]:first-child"))
  tab.point_at(css("canvas"), 100.0, 300.0)
  tab.pointer_down()
  tab.point_at(css("canvas"), 300.0, 400.0)
  tab.pointer_up()
  turned = overview(tab, halts, Aim { turn: 42.95, tilt: -85.0 })
  expect is_blue(color_of(tab, turned, on_first_arrow))

  tab.press_in(css("canvas"), "+")
  wait(1s)
  step = gestures.key(KeyEvent { key: "+", target_is_self: true }, 1.0, 1.0) else panic("no zoom")
  zoomed = Camera { ..turned, focal_length: turned.focal_length * step.scale }
  expect step.scale > 1.0 and is_blue(color_of(tab, zoomed, on_first_arrow))
}

test "when the rock clears, an exact arrow is pointing straight at the cellar" with test_tabs {
  set_time_limit(120s)
  tab = open_at_halt()
  set_guess(tab, 105, 24, 18)
  tab.click("Point")
  wait(2s)

  // The guess's dot covers the hole, and the shaft hangs straight below it.
  expect is_blue(tab.color_at(css("canvas"), 450.0, 300.0))
  for y in [350.0, 380.0, 410.0] { expect tab.color_at(css("canvas"), 450.0, y).r > 110 }
}
