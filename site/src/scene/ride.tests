import ../rules/survey

expect [0.0, 1.0, 5.5, 11.0, 99.0].map(seconds => along(0.0, 80.0, seconds))
  == [0.0, 4.0, 40.0, 80.0, 80.0]

test "the view never jerks, and at a halt it faces the way that guesses count from" (seed: u32) {
  dug = cave.dig(seed, 3)
  stations = dug.passage.stations
  for stride in -12..dug.halts[1] {
    (here, next) = (pose_at(stations, F64(stride)), pose_at(stations, F64(stride + 1)))
    expect aim.wrapped(next.aim.turn - here.aim.turn).abs() < 7.0
    expect (next.aim.tilt - here.aim.tilt).abs() < 10.0
  }

  for halt in dug.halts {
    off = pose_at(stations, F64(halt)).aim.turn - survey.facing(stations[..=halt])
    expect aim.wrapped(off).abs() < 0.5
  }
}
