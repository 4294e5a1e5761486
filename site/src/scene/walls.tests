test "the walls keep within reach, leave room to crawl, and never fold back" {
  expect_sound(rings(cave.dig(u32(each(0..12)), 8)))
}

test "the walls are as sound in a cave of any seed and length" (seed: u32, bends: cave.Bends) {
  expect_sound(rings(cave.dig(seed, bends)))
}

fn expect_sound(all: [Ring]) {
  for i in 0..all.size - 1 {
    expect all[i].corners.all(corner => 0.6 < (corner - all[i].center).length() <= 1.8)

    // The rest of this stretch lies wholly beyond this ring. Later stretches are proved clear.
    forward = (all[i + 1].center - all[i].center).normalize_or_zero()
    front = all[i].corners.map(corner => corner.dot(forward)).max() else panic("no corners")
    for later in all[i + 1..min(i + 1 + passage.same_stretch, all.size)] {
      expect later.corners.all(corner => corner.dot(forward) > front)
    }
  }
}

test "the walls face inward" {
  all = rings(cave.dig(1, 2))
  var rng = random.new(1)
  faces = band(edit rng, all[0], all[1])
  expect faces.size == 56 and faces.all(face => face.normal.dot(all[0].center - face.center) > 0.0)
}
