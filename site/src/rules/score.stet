// How a guess is marked. Direction and distance each get their own points, and are never added up.
import json { Json }
import ./aim { Aim }

// An arrow that's off by no more than this many degrees is well pointed.
pub const good_degrees = 30

// An arrow that's off by this many is no better than chance, and earns nothing.
const chance_degrees = 90

pub type Miss = Int where 0 <= it <= 180
pub type Meters = Int where it >= 1
pub type Points = Int where 0 <= it <= 100

// Where the cellar is, or is thought to be. The aim's turn counts from the way the caver faces.
pub data Fix { aim: Aim, meters: Meters }

// Marks are in the whole numbers that the player sees, so a "30° off" is never a near failure.
pub data Mark { degrees_off: Miss, guessed_meters: Meters, true_meters: Meters }
pub Mark is Json

pub fn mark(guess: Fix, truth: Fix) -> Mark {
  claim result.guessed_meters == guess.meters and result.true_meters == truth.meters

  miss = guess.aim.rounded().degrees_from(truth.aim.rounded())
  Mark {
    degrees_off: miss.round().to_int_clamped(0, 180),
    guessed_meters: guess.meters,
    true_meters: truth.meters,
  }
}

pub fn Mark.direction_points(self) -> Points {
  claim (result == 100) == (@degrees_off == 0)
  claim (result == 0) == (@degrees_off >= 90)
  claim if @degrees_off < 90 { result == (90 - @degrees_off) * 100 / 90 }

  max(chance_degrees - @degrees_off, 0) * 100 / chance_degrees
}

// Guessing double and guessing half are equally wrong.
pub fn Mark.distance_points(self) -> Points {
  claim (result == 100) == (@guessed_meters == @true_meters)
  claim result == min(@guessed_meters * 100 / @true_meters, @true_meters * 100 / @guessed_meters)

  // A mark that's read from the saved logbook may hold any Int.
  Int(i128(min(@guessed_meters, @true_meters)) * 100 / max(@guessed_meters, @true_meters))
}

pub fn Mark.is_well_pointed(self) -> Bool { @degrees_off <= good_degrees }

// To the nearest whole number, where a half goes up.
pub fn mean(numbers: [Int]) -> Int { (numbers.sum() + numbers.size / 2) / numbers.size }

pub proof fn scored_separately(one: Fix, other: Fix, truth: Fix) {
  claim if identical(one.aim, other.aim) {
    mark(one, truth).direction_points() == mark(other, truth).direction_points()
  }

  claim if one.meters == other.meters {
    mark(one, truth).distance_points() == mark(other, truth).distance_points()
  }
}

pub proof fn a_better_arrow_never_scores_less(better: Mark, worse: Mark) {
  require better.degrees_off <= worse.degrees_off
  claim better.direction_points() >= worse.direction_points()
}
