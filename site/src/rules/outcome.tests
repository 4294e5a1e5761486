pub fn trip_with(bends: Bends, misses: [score.Miss], guessed_meters: score.Meters = 20) -> Outcome {
  Outcome {
    seed: none,
    bends,
    marks: misses.map(degrees_off => Mark { degrees_off, guessed_meters, true_meters: 20 }),
    tendency: Tendency { percent: 80, explains_arrows: true },
  }
}

test "a trip's points are the mean of its halts' points" {
  outcome = trip_with(3, [9, 45], guessed_meters: 25)
  expect (outcome.direction_points(), outcome.distance_points()) == (70, 80)
}

test "a mean is rounded to the nearest point, and every halt counts the same" {
  misses: List<List<score.Miss>> = [[0, 0, 90], [90, 0, 0], [0, 180, 90], [0, 89]]
  expect misses.map(degrees => trip_with(7, degrees).direction_points()) == [67, 67, 33, 51]
}

expect trip_with(4, [10, 45, 44, 45]).widest_miss() == 1 and trip_with(2, [0, 0]).widest_miss() == 0
