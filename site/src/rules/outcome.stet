// What a finished trip comes to: its marks, its two scores and the habit that it showed.
import json { Json }
import ./cave { Bends }
import ./score { Mark, mean }
import ./tendency { Tendency }
import ./trip { Trip }

pub data Outcome {
  // The cave's number. Trips that were saved by the page's first versions have none.
  seed: u32?,
  bends: Bends,
  marks: List<Mark>,
  tendency: Tendency,
} where marks.size >= 1

pub Outcome is Json

// Returns none for a trip that isn't over.
pub fn outcome_of(trip: Trip) -> Outcome? {
  claim (result is none) == not trip.is_over()
  claim if result is some(outcome) {
    outcome.bends == trip.cave.bends and outcome.marks == trip.revealed().map(halt => halt.mark())
  }

  claim if result is some(outcome) { outcome.seed == some(trip.cave.seed) }
  claim if result is some(outcome) { outcome.tendency == tendency.fit(trip.revealed()) }

  halts = trip.revealed()
  if halts.is_empty() { return none }
  marks = halts.map(halt => halt.mark())
  Outcome { seed: trip.cave.seed, bends: trip.cave.bends, marks, tendency: tendency.fit(halts) }
}

pub fn Outcome.is_well_pointed(self) -> Bool { @marks.all(mark => mark.is_well_pointed()) }

pub fn Outcome.direction_points(self) -> Int {
  claim is_rounded_mean(result, @marks.map(mark => Int(mark.direction_points())))
  claim 0 <= result <= 100

  mean(@marks.map(mark => Int(mark.direction_points())))
}

pub fn Outcome.distance_points(self) -> Int {
  claim is_rounded_mean(result, @marks.map(mark => Int(mark.distance_points())))
  claim 0 <= result <= 100

  mean(@marks.map(mark => Int(mark.distance_points())))
}

// The halt whose arrow was furthest off, or the earliest of those that tie.
pub fn Outcome.widest_miss(self) -> Int {
  claim 0 <= result < @marks.size
  claim every i, mark in @marks {
    mark.degrees_off < @marks[result].degrees_off
      or (mark.degrees_off == @marks[result].degrees_off and i >= result)
  }

  var widest = 0
  for i, mark in @marks {
    if mark.degrees_off > @marks[widest].degrees_off { widest = i }
  }

  widest
}

// It's within half a point of the exact mean, and a half goes up.
spec fn is_rounded_mean(rounded: Int, points: [Int]) -> Bool {
  -points.size < 2 * (rounded * points.size - points.sum()) <= points.size
}

// Two players finish the same cave. If their arrows agree, so do their direction scores and whether
// they pass, whatever distances they guessed. If their distances agree, so do their distance
// scores.
pub proof fn trips_are_scored_separately(one: Trip, other: Trip, first: Outcome, second: Outcome) {
  require one.cave == other.cave
  require outcome_of(one) == some(first) and outcome_of(other) == some(second)
  claim if every i in 0..one.guesses.size { identical(one.guesses[i].aim, other.guesses[i].aim) } {
    first.direction_points() == second.direction_points()
      and first.is_well_pointed() == second.is_well_pointed()
  }

  claim if every i in 0..one.guesses.size { one.guesses[i].meters == other.guesses[i].meters } {
    first.distance_points() == second.distance_points()
  }

  (halts, others) = (one.revealed(), other.revealed())
  prove first.marks.size == halts.size and second.marks.size == halts.size
  prove every i in 0..halts.size { halts[i].route == others[i].route }
  prove every i in 0..halts.size {
    if identical(one.guesses[i].aim, other.guesses[i].aim) {
      first.marks[i].degrees_off == second.marks[i].degrees_off
    }
  }

  prove every i in 0..halts.size {
    if one.guesses[i].meters == other.guesses[i].meters {
      first.marks[i].distance_points() == second.marks[i].distance_points()
    }
  }

  proof means_follow_marks(first, second)
}

proof fn means_follow_marks(first: Outcome, second: Outcome) {
  require first.marks.size == second.marks.size
  claim if every i, mark in first.marks { mark.degrees_off == second.marks[i].degrees_off } {
    first.direction_points() == second.direction_points()
      and first.is_well_pointed() == second.is_well_pointed()
  }

  claim if every i, mark in first.marks {
    mark.distance_points() == second.marks[i].distance_points()
  } {
    first.distance_points() == second.distance_points()
  }
}
