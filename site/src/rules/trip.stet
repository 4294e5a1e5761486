// One crawl through one cave: how far the cavers have come, and what the player guessed on the way.
import ./aim { Vector }
import ./cave { Bend, Cave }
import ./passage { Station }
import ./score { Fix, Mark }
import ./survey

pub type Trip {
  pub readonly cave: Cave,
  // Each station is added as it's reached. It's private, since there's no map until the end.
  trail: List<Station>,
  pub readonly guesses: List<Fix>,
  pub readonly is_practice: Bool,
}
  // The trail follows the passage from the cellar, with nothing skipped, repeated or out of order.
  claim 1 <= @trail.size <= @cave.passage.stations.size
  claim @trail == @cave.passage.stations[..@trail.size]
  // Nobody passes a halt without guessing there, and the trip ends at the last halt.
  claim @guesses.size <= @cave.halts.size
  claim if @guesses.size < @cave.halts.size {
    @trail.size - 1 <= @cave.halts[@guesses.size]
  } else {
    @trail.size - 1 == @cave.halts[@guesses.size - 1]
  }

pub fn Trip.new(take cave: Cave, is_practice: Bool = false) -> Trip {
  claim result.cave.passage == cave.passage and result.is_practice == is_practice
  claim is_practice or result.cave == cave

  Trip {
    cave: if is_practice { cave.with_every_halt() } else { cave },
    trail: [passage.entrance],
    guesses: [],
    is_practice,
  }
}

// The number of the station that the cavers have reached.
pub fn Trip.station(self) -> Int { @trail.size - 1 }

pub fn Trip.next_halt(self) -> Int? { @cave.halts.get(@guesses.size) }

pub fn Trip.is_halted(self) -> Bool { @next_halt() == some(@station()) }

pub fn Trip.is_over(self) -> Bool { @guesses.size == @cave.halts.size }

// Goes on by one stride, unless a guess is owed or the trip is over.
pub fn Trip.stride(edit self) {
  claim @guesses.size == old @guesses.size
  claim if old (@is_halted() or @is_over()) {
    identical(self, old self)
  } else {
    @trail == old @trail + [@cave.passage.stations[old @trail.size]]
  }

  if @is_halted() or @is_over() { return }
  @trail.push(@cave.passage.stations[@trail.size])
}

// A guess counts only at a halt, and only once there.
pub fn Trip.guess(edit self, fix: Fix) {
  claim @trail == old @trail
  claim if old @is_halted() {
    identical(@guesses, old @guesses + [fix])
  } else {
    identical(self, old self)
  }

  if @is_halted() { @guesses.push(fix) }
}

// A halt as it's revealed: the route that led there, and the guess that was made there.
// `known_at` is the last station at which the player knew just where the cellar was.
pub data Halt { route: List<Station>, guess: Fix, known_at: Int = 0 }

pub fn Halt.truth(self) -> Fix { survey.true_fix(@route) }

pub fn Halt.mark(self) -> Mark { score.mark(@guess, @truth()) }

// What the transparent cave shows, which is nothing until the last guess is in.
pub fn Trip.revealed(self) -> List<Halt> {
  claim result.size == (if @is_over() { @cave.halts.size } else { 0 })
  claim every i in 0..result.size { result[i].route == @trail[..@cave.halts[i] + 1] }
  claim every i in 0..result.size { identical(result[i].guess, @guesses[i]) }
  claim every i in 0..result.size {
    result[i].known_at == (if @is_practice and i > 0 { @cave.halts[i - 1] } else { 0 })
  }

  // The whole route is exactly what was traveled, in order.
  claim if @is_over() { result[result.size - 1].route == @trail }

  if not @is_over() { return [] }
  List.filled_by(@guesses.size, i => Halt {
    route: @trail[..@cave.halts[i] + 1],
    guess: @guesses[i],
    known_at: @known_before(i),
  })
}

// Practice gave the answer at the previous halt. An ordinary trip has had none since the cellar.
fn Trip.known_before(self, halt: Int) -> Int {
  if @is_practice and halt > 0 { @cave.halts[halt - 1] } else { 0 }
}

// What practice says after a guess, which includes no route. Its bends are those since the previous
// halt.
pub data Answer { guess: Fix, truth: Fix, bends: List<Bend> }

// Only practice has answers, and only for the halts that have their guesses.
pub fn Trip.answers(self) -> List<Answer> {
  claim result.size == (if @is_practice { @guesses.size } else { 0 })
  claim every i in 0..result.size {
    identical(result[i].guess, @guesses[i])
      and identical(result[i].truth, survey.true_fix(@cave.passage.stations[..@cave.halts[i] + 1]))
  }

  if not @is_practice { return [] }
  List.filled_by(@guesses.size, i => Answer {
    guess: @guesses[i],
    truth: survey.true_fix(@cave.passage.stations[..@cave.halts[i] + 1]),
    bends: @cave.bends_between(@known_before(i), @cave.halts[i]),
  })
}

// The line that the transparent cave draws, in meters.
pub fn Trip.revealed_line(self) -> List<Vector>? {
  claim (result is not none) == @is_over()
  claim if result is some(line) { identical(line, @trail.map(station => station.in_meters())) }

  if not @is_over() { return none }
  @trail.map(station => station.in_meters())
}
