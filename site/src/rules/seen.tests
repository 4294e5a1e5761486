import ./logbook { after }
import ./outcome { trip_with }
import ./cave

fn miss(seed: u32, bends: cave.Bends) -> Outcome { Outcome { ..trip_with(bends, [90]), seed } }

test "a new cave's number passes over just those that either logbook has seen, at any length" {
  own = after([miss(8, 2), miss(7, 2), miss(9, 3)])
  expect [u32(6), 7, 8, 9].map(drawn => first_unseen(drawn, own, Logbook())) == [6, 10, 10, 10]
  elsewhere = after([miss(6, 5), miss(10, 2)])
  expect [u32(5), 6, 9].map(drawn => first_unseen(drawn, own, elsewhere)) == [5, 11, 11]
}

test "a trip through a cave that was seen elsewhere isn't logged, but makes it seen here too" {
  var own = Logbook()
  passed = Outcome { ..trip_with(2, [0]), seed: 7 }
  expect not enter(:trip(passed), edit own, after([miss(7, 5)]))
  expect own.log.is_empty() and own.bends == 2 and own.unlogged == [CaveName { seed: 7, bends: 2 }]
}
