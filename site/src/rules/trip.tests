import ./aim { Aim }

fn guess_of(meters: score.Meters) -> Fix { Fix { aim: Aim {}, meters } }

test "the revealed route is the stations that were visited, in order" (seed: u32) {
  var trip = Trip(cave.dig(seed, 3)), visited: List<Station> = [passage.entrance]
  while not trip.is_over() {
    expect trip.revealed().is_empty()
    trip.stride()
    visited.push(trip.cave.passage.stations[trip.station()])
    trip.guess(guess_of(5))
  }

  expect trip.revealed()[1].route == visited
  expect visited.size < trip.cave.passage.stations.size
}

test "a halt waits for its guess, and takes only one" {
  var trip = Trip(cave.dig(1, 3))
  for halt in 0..2 {
    trip.guess(guess_of(99))
    for _ in 0..1000 { trip.stride() }
    expect trip.station() == trip.cave.halts[halt]
    trip.guess(guess_of(halt + 1))
    trip.guess(guess_of(99))
  }

  expect trip.revealed().map(halt => halt.guess.meters) == [1, 2]
}

test "practice has an answer for each guess so far, and no route until the last" {
  var trip = Trip(cave.dig(7, 4), is_practice: true)
  for halt, (turn, tilt, meters) in [(64, 26, 10), (144, 27, 13), (-154, 21, 22), (106, 18, 31)] {
    while not trip.is_halted() { trip.stride() }
    expect trip.answers().size == halt and trip.revealed_line() is none
    trip.guess(guess_of(5))
    answer = trip.answers()[halt]
    expect answer.truth.aim.rounded() == Aim { turn: F64(turn), tilt: F64(tilt) }
    expect answer.truth.meters == meters and answer.bends.map(bend => bend.number) == [halt + 1]
  }

  marks = trip.answers().map(answer => score.mark(answer.guess, answer.truth))
  expect marks == trip.revealed().map(halt => halt.mark())
}

test "an ordinary trip gives no answer along the way" {
  var trip = Trip(cave.dig(7, 4))
  while not trip.is_halted() { trip.stride() }
  trip.guess(guess_of(5))
  expect trip.answers().is_empty()
}
