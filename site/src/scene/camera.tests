test "facing east, the south is on the right and the sky is at the top" {
  pose = Pose { eye: vec3(1.0, 0.0, 0.0), aim: Aim { turn: 90.0 }, lens: 0.5 }
  pixel = Camera(pose, vec2(400.0, 400.0)).project(vec3(5.0, -2.0, 1.0))
  expect (pixel - vec2(300.0, 150.0)).length() < 1e-9
}

test "a lifted view draws everything that much higher, and no further to the side" {
  pose = Pose { eye: vec3(1.0, 0.0, 0.0), aim: Aim { turn: 90.0 }, lens: 0.5 }
  pixel = Camera(pose, vec2(400.0, 400.0), lift: 60.0).project(vec3(5.0, -2.0, 1.0))
  expect (pixel - vec2(300.0, 90.0)).length() < 1e-9
}

test "a pose swings to another by the shorter way" {
  from = Pose { eye: vec3(0.0, 0.0, 0.0), aim: Aim { turn: 170.0 } }
  expect from.mix(Pose { ..from, aim: Aim { turn: -170.0 } }, 0.5).aim.turn == 180.0
}
