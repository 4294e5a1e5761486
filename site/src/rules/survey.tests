// This goes 12 m down, 4 m north and then 3 m east.
const route = [
  passage.entrance,
  Station { x: 0, y: 0, z: -12_000 },
  Station { x: 0, y: 4000, z: -12_000 },
  Station { x: 3000, y: 4000, z: -12_000 },
]

expect facing(route[..1]) == 0.0 and facing(route[..2]) == 0.0 and facing(route) == 90.0

test "after a right turn, the cellar is up over the right shoulder" {
  fix = true_fix(route)
  expect fix.meters == 13
  expect fix.aim.turn.is_near(126.87, 0.01) and fix.aim.tilt.is_near(67.38, 0.01)
}
