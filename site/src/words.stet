// The page's wording: first its figures and verdicts, and then its notices and questions. A view
// keeps just its own labels and fixed text.
import ./rules/aim { Aim }
import ./rules/cave { Bend, Bends }
import ./rules/outcome { Outcome }
import ./rules/score { Mark, good_degrees }
import ./rules/tendency { Tendency }

pub fn turn(degrees: F64) -> Text {
  match whole(degrees) {
    0 => "straight ahead"
    180 | -180 => "straight behind"
    angle if angle < 0 => "{-angle}° left"
    angle => "{angle}° right"
  }
}

pub fn tilt(degrees: F64) -> Text {
  match whole(degrees) {
    0 => "level"
    angle if angle < 0 => "{-angle}° down"
    angle => "{angle}° up"
  }
}

pub fn whole(degrees: F64) -> Int { degrees.round().to_int_clamped() }

pub fn direction(pointed: Aim) -> Text { "{turn(pointed.turn)} and {tilt(pointed.tilt)}" }

pub fn bends(traveled: [Bend]) -> Text {
  traveled
    .map(bend => {
      side = if bend.degrees < 0 { "left" } else { "right" }
      "Bend {bend.number} was {bend.degrees.abs()}° {side}."
    })
    .join(" ")
}

pub fn distance_miss(mark: Mark) -> Text {
  match mark.guessed_meters - mark.true_meters {
    0 => "exact"
    miss if miss < 0 => "{-miss} m short"
    miss => "{miss} m too far"
  }
}

pub fn verdict(outcome: Outcome) -> Text {
  if outcome.marks.all(mark => mark.degrees_off <= 10) { return "Dead on." }
  if outcome.is_well_pointed() { return "Well pointed." }
  if outcome.marks.all(mark => mark.degrees_off <= 60) { return "Not quite." }
  "The cave turned you around."
}

pub fn next_route(outcome: Outcome, bends: Bends) -> Text {
  if not outcome.is_well_pointed() {
    return "The next route has {bends} bends. To pass it, point within {good_degrees}° at every halt."
  }

  praise = "You were within {good_degrees}° at every halt."
  if bends == cave.most_bends and outcome.bends == bends {
    "{praise} No cave is longer than this one."
  } else {
    "{praise} The next route has {bends} bends."
  }
}

pub fn widest_miss(outcome: Outcome) -> Text {
  halt = outcome.widest_miss()
  match outcome.marks[halt].degrees_off {
    0 => "Every arrow was exact."
    degrees => "Your widest miss was {degrees}°, at halt {halt + 1}."
  }
}

pub fn habit(felt: Tendency) -> Text {
  if not felt.explains_arrows { return "No steady habit explains your pointing." }
  if felt.is_unclear { return "This trip doesn’t show how you feel turns." }
  match tendency.lean(felt.percent) {
    :underestimates => "You underestimated the turns."
    :exaggerates => "You exaggerated the turns."
    :neither => "You didn’t shrink or stretch the turns by much."
  }
}

pub fn habit_detail(felt: Tendency) -> Text {
  if not felt.explains_arrows {
    return "You may have lost track of a turn. The blue route is only the nearest fit."
  }

  if felt.is_unclear {
    return "Shrinking them or stretching them could both explain your pointing. The blue route is only the nearest fit."
  }

  "You pointed as if a 90° bend were {felt.right_angle()}°. The blue route is the cave with every turn felt that way."
}

// The name of the blue route's cellar.
pub fn imagined_cellar(felt: Tendency) -> Text {
  if felt.is_known() { "As you felt it" } else { "Nearest fit" }
}

pub fn bend_caption(felt: Tendency) -> Text {
  if felt.is_known() { "A 90° bend, and how it felt" } else { "A 90° bend, and the nearest fit" }
}

// The first screen and the results give the same reason why a trip doesn't count.
const already_seen = "already seen this cave, perhaps at another length"

pub const wont_count = "You’ve {already_seen}, so the trip won’t count."

pub fn not_counted(bends: Bends) -> Text {
  "This trip didn’t count, because you’d {already_seen}. The next route has {bends} bends."
}

pub const unreadable =
  "Your saved logbook couldn’t be read, so the game is starting again at {cave.fewest_bends} bends."

pub const not_saved = "Your changes couldn't be saved on this device."

pub const overtaken =
  "Another tab has changed the logbook, so this one can’t save. Reloading drops what wasn’t saved."

pub fn removal(outcome: Outcome) -> Text {
  scores = "Direction {outcome.direction_points()} and Distance {outcome.distance_points()}"
  cave_note = if outcome.seed is none { "" } else { ", and this cave won’t count again" }
  "It had {outcome.bends} bends, with {scores}. Your next route keeps its length{cave_note}."
}

pub const erasing = "Your trips and the caves you’ve seen will be forgotten, and you’ll go back to the shortest route."
