import vectors { vec3 }
import ./cave
import ./score { Fix }

// This goes 10 m north, turns right by 90°, and goes 10 m east.
const corner: List<Station> = [
  passage.entrance,
  Station { x: 0, y: 10_000, z: 0 },
  Station { x: 10_000, y: 10_000, z: 0 },
]

fn pointing(route: [Station], turn: F64) -> Halt {
  Halt { route, guess: Fix { aim: Aim { turn }, meters: 1 } }
}

test "someone who feels no turns imagines the cellar straight behind" {
  places = imagined(corner, 0.0)
  expect places[2] == vec3(10.0, 10.0, 0.0)
  expect (places[0] - vec3(-10.0, 10.0, 0.0)).length() < 1e-9
}

// With two equal legs and a right turn of t, the cellar is 180 - t / 2 to the right. So 153° means
// 60%, and 117° means 140%. The pull toward 100 takes back a tenth of each.
expect fit([pointing(corner, 153.0)]) == Tendency { percent: 64, explains_arrows: true }
expect fit([pointing(corner, 117.0)]) == Tendency { percent: 136, explains_arrows: true }
expect not fit([pointing(corner, -40.0)]).explains_arrows

test "true arrows give back the real route" (seed: u32) {
  dug = cave.dig(seed, 3)
  routes = dug.halts.map(halt => dug.passage.stations[..=halt])
  expect fit(routes.map(route => pointing(route, survey.true_fix(route).aim.turn))).percent == 100
  for i, place in imagined(routes[1], 100.0) {
    expect (place - routes[1][i].in_meters()).length() < 1e-6
  }
}

test "an imagined route keeps every stride's length and depth" (seed: u32, percent: Percent) {
  route = cave.dig(seed, 4).passage.stations
  places = imagined(route, F64(percent))
  expect places.size == route.size
  for i in 1..route.size {
    expect places[i].z.is_near(route[i].in_meters().z, 1e-6)
    expect (places[i] - places[i - 1]).length().is_near(0.3, 0.003)
  }
}
