const truth = Fix { aim: Aim { turn: 160.0 }, meters: 20 }

fn points(turn: F64, meters: Meters) -> (Int, Int) {
  marked = mark(Fix { aim: Aim { turn }, meters }, truth)
  (marked.direction_points(), marked.distance_points())
}

expect points(160.0, 20) == (100, 100)
expect points(160.0, 10) == (100, 50)
expect points(160.0, 40) == (100, 50)
expect points(-155.0, 20) == (50, 100)
expect points(-20.0, 15) == (0, 75)

test "an arrow is judged by the whole degrees that the player is shown" {
  expect mark(Fix { ..truth, aim: Aim { turn: 129.6 } }, truth).is_well_pointed()
  expect not mark(Fix { ..truth, aim: Aim { turn: 129.4 } }, truth).is_well_pointed()
}

test "the tilt counts toward the miss" {
  expect mark(Fix { ..truth, aim: Aim { turn: 160.0, tilt: 40.0 } }, truth).degrees_off == 40
}

test "a saved distance of any size can be scored" {
  far = 92_233_720_368_547_759
  expect Mark { degrees_off: 0, guessed_meters: far, true_meters: far }.distance_points() == 100
}
