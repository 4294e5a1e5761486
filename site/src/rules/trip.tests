import ./aim { Aim }

fn guess_of(meters: score.Meters) -> Fix { Fix { aim: Aim {}, meters } }

test "the revealed route is the stations that were visited, in order" (seed: u32) {
  var trip = Trip(cave.dig(seed, 3)), visited: List<Station> = [passage.entrance]
  while not trip.is_over() {
    expect trip.revealed().is_empty()
    trip.stride()
    visited.push(trip.cave.passage.stations[trip.station()])
    trip.guess(guess_of(5))
  }

  expect trip.revealed()[1].route == visited
  expect visited.size < trip.cave.passage.stations.size
}

test "a halt waits for its guess, and takes only one" {
  var trip = Trip(cave.dig(1, 3))
  for halt in 0..2 {
    trip.guess(guess_of(99))
    for _ in 0..1000 { trip.stride() }
    expect trip.station() == trip.cave.halts[halt]
    trip.guess(guess_of(halt + 1))
    trip.guess(guess_of(99))
  }

  expect trip.revealed().map(halt => halt.guess.meters) == [1, 2]
}
