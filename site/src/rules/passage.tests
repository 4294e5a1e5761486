// Tries a stride on each heading and slope, in degrees, and returns how many were accepted.
fn accepted(courses: [(Int, Int)]) -> Int {
  var passage = Passage()
  for count, (heading, slope) in courses {
    (across, up) = (F64(heading).to_radians(), F64(slope).to_radians())
    last = passage.stations[count]
    next = Station {
      x: last.x + share_of_stride(across.sin() * up.cos()),
      y: last.y + share_of_stride(across.cos() * up.cos()),
      z: last.z + share_of_stride(up.sin()),
    }

    if not passage.extend(next) { return count }
  }

  courses.size
}

fn share_of_stride(share: F64) -> Int { (share * 300.0).round().to_int_clamped() }

// These 25 strides go down and level out, about 5.7 m below the floor.
fn shaft() -> List<(Int, Int)> { List.filled_by(25, i => (0, max(-90, (i - 24) * 6))) }

test "a jump, a step on the spot and a kink are refused" {
  var passage = Passage()
  expect not passage.extend(Station { x: 0, y: 0, z: -600 })
  expect not passage.extend(entrance)
  expect accepted([(0, -90), (0, -84), (0, -74)]) == 2
}

test "a passage may double back beside itself" {
  hairpin = List.filled_by(60, i => (min(i * 6, 180), 0))
  expect accepted(shaft() + hairpin) == 85
}

test "a level loop is stopped well before it closes" {
  circle = List.filled_by(60, i => (i * 6, 0))
  expect 25 + 30 < accepted(shaft() + circle) < 25 + 45
}

test "a loop may pass under itself" {
  spiral = List.filled_by(120, i => (i * 6, max(-25, -2 * i)))
  expect accepted(shaft() + spiral) == 145
}

test "a passage can't climb back to the cellar's floor" {
  ramp = List.filled_by(60, i => (0, min(i * 6, 30)))
  expect accepted(shaft() + ramp) < 25 + 15
}
