import vectors { vec2 }
import ../rules/cave
import ../rules/passage { Station }
import ../rules/score { Fix }
import ./camera { Camera }

test "an arrow to the right of a caver who faces east is drawn to the south" {
  route: List<Station> = [passage.entrance, Station { x: 4000, y: 0, z: 0 }]
  chart = Chart(Halt { route, guess: Fix { aim: Aim { turn: 90.0 }, meters: 7 } }, 100.0)
  expect (chart.arrow_tip - vec3(4.0, -7.0, 0.0)).length() < 1e-9
}

test "both routes and the arrow fit on any screen, from any side" (
  seed: u32,
  turn: u16,
  width: u8,
) {
  route = cave.dig(seed, 5).passage.stations
  halt = Halt { route, guess: Fix { aim: Aim {}, meters: 60 } }
  (chart, size) = (Chart(halt, 50.0), vec2(300.0 + 6.0 * F64(width), 700.0))
  orbit = Orbit { aim: Aim { turn: F64(turn), tilt: -45.0 } }
  viewer = Camera(orbit.pose(Bounds([halt], 50.0), size), size)
  for place in chart.imagined + route.map(station => station.in_meters()) + [chart.arrow_tip] {
    pixel = viewer.project(place)
    expect 0.0 < pixel.x < size.x and 0.0 < pixel.y < size.y
  }
}
