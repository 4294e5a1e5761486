expect wrapped(190.0) == -170.0 and wrapped(-190.0) == 170.0 and wrapped(180.0) == 180.0

test "x is to the right, and z is up" {
  aim = Aim.along(vec3(3.0, 0.0, 3.0))
  expect aim.turn.is_near(90.0, 1e-9) and aim.tilt.is_near(45.0, 1e-9)
  expect (aim.vector() * 18.0.sqrt() - vec3(3.0, 0.0, 3.0)).length() < 1e-9
}

test "the angle between two aims is the short way round, even over the top" {
  expect Aim { turn: 170.0 }.degrees_from(Aim { turn: -170.0 }).is_near(20.0, 1e-6)
  expect Aim { tilt: 80.0 }.degrees_from(Aim { turn: 180.0, tilt: 80.0 }).is_near(20.0, 1e-6)
}
