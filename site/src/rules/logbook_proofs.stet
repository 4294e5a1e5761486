// What's proved about a logbook over a whole run of changes. The page runs none of this. A helper
// here returns an optional so that a proof can say, by `some`, that the call returned.
import ./cave { Cave }
import ./logbook { CaveName, Choice, Logbook, is_new_to }
import ./outcome { Outcome, outcome_of }
import ./seen { Entry }
import ./trip { Trip }

// What any tab can do to the logbook, short of starting over.
pub type Change = enter(entry: Entry, elsewhere: Logbook) | remove(Choice)

fn apply(edit logbook: Logbook, change: Change) {
  match change {
    :enter(entry, elsewhere) => seen.enter(entry, edit logbook, elsewhere)
    :remove(chosen) => logbook.remove(chosen)
  }
}

fn after_entering(earlier: Logbook, entry: Entry, elsewhere: Logbook) -> Logbook? {
  var later = copy earlier
  seen.enter(entry, edit later, elsewhere)
  later
}

fn after_removing(earlier: Logbook, chosen: Choice) -> Logbook? {
  var later = copy earlier
  later.remove(chosen)
  later
}

fn after_changes(earlier: Logbook, since: [Change]) -> Logbook? {
  claim if result is some(later) {
    every seed: u32 { later.has_cave(seed) or not earlier.has_cave(seed) }
  }

  var later = copy earlier
  for change in since {
    // No change makes a cave unseen, not even removing its trip.
    invariant every seed: u32 { later.has_cave(seed) or not earlier.has_cave(seed) }

    apply(edit later, change)
  }

  later
}

// Whichever caves are dug, the next is further to crawl just when this one was new and well
// pointed, and it's never shorter.
pub proof fn only_good_pointing_lengthens_the_crawl(
  earlier: Logbook,
  elsewhere: Logbook,
  played: Cave,
  outcome: Outcome,
  later: Logbook,
  next: Cave,
) {
  require played.bends == earlier.bends and outcome.bends == played.bends
  require after_entering(earlier, :trip(outcome), elsewhere) == some(later)
  require next.bends == later.bends

  spec is_new = is_new_to(earlier, outcome) and is_new_to(elsewhere, outcome)
  claim next.strides() >= played.strides()
  claim (next.strides() > played.strides())
    == (is_new and outcome.is_well_pointed() and played.bends < 12)
}

// Once a trip has shown an answer under a number, no later trip under that number changes the
// logbook or the route's length. That holds at any two lengths, whatever was guessed on either, and
// whatever was played or removed in between.
pub proof fn a_shown_answer_gains_nothing(
  earlier: Logbook,
  elsewhere: Logbook,
  one: Trip,
  first: Outcome,
  shown: Logbook,
  since: [Change],
  later: Logbook,
  again: Trip,
) {
  require one.cave.seed == again.cave.seed and outcome_of(one) == some(first)
  require after_entering(earlier, :trip(first), elsewhere) == some(shown)
  require after_changes(shown, since) == some(later)
  claim every others: Logbook { gains_nothing(later, again, others) }
}

// The same goes for a number under which practice has shown an answer.
pub proof fn a_practiced_cave_gains_nothing(
  earlier: Logbook,
  elsewhere: Logbook,
  name: CaveName,
  shown: Logbook,
  since: [Change],
  later: Logbook,
  again: Trip,
) {
  require name.seed == again.cave.seed
  require after_entering(earlier, :practice(name), elsewhere) == some(shown)
  require after_changes(shown, since) == some(later)
  claim every others: Logbook { gains_nothing(later, again, others) }
}

spec fn gains_nothing(logbook: Logbook, trip: Trip, elsewhere: Logbook) -> Bool {
  if outcome_of(trip) is some(outcome)
      and after_entering(logbook, :trip(outcome), elsewhere) is some(last) {
    last == logbook
  } else {
    true
  }
}

// A trip is chosen, other tabs do what they like, and then the player says yes. Just that trip
// goes, or none if it has gone already. A `none` among the changes is starting over.
pub proof fn only_the_chosen_trip_is_removed(
  earlier: Logbook,
  row: Int,
  since: [Change?],
  later: Logbook,
  row_now: Int?,
  last: Logbook,
) {
  require 0 <= row < earlier.log.size
  require follow_row(earlier, row, since) == some((later, row_now))
  require after_removing(later, earlier.choose(row)) == some(last)
  claim last.bends == later.bends
  claim if row_now is some(gone) {
    later.log[gone] == earlier.log[row] and last.log == later.log[..gone] + later.log[gone + 1..]
  } else {
    last == later
  }
}

// Follows a trip by counting the rows that go from above it, and not by its serial.
fn follow_row(earlier: Logbook, row: Int, since: [Change?]) -> (Logbook, Int?)? {
  require 0 <= row < earlier.log.size
  claim if result is some((later, row_now)) { is_at(later, earlier.choose(row), row_now) }

  var later = copy earlier, row_now: Int? = row
  for step in since {
    invariant is_at(later, earlier.choose(row), row_now)

    change = step else {
      (later, row_now) = (later.started_over(), none)
      continue
    }

    if change is :remove(other) and later.position_of(other) is some(gone) and row_now is some(at) {
      row_now = if gone == at { none } else if gone < at { at - 1 } else { at }
    }

    apply(edit later, change)
  }

  (later, row_now)
}

// The chosen trip is in this row. If it's in none, its serial is one that won't come again.
spec fn is_at(logbook: Logbook, chosen: Choice, row: Int?) -> Bool {
  if row is some(at) {
    0 <= at < logbook.log.size
      and logbook.log[at] == chosen.outcome
      and logbook.serial(at) == chosen.serial
  } else {
    chosen.serial < logbook.serial(logbook.log.size)
      and every i in 0..logbook.log.size { logbook.serial(i) != chosen.serial }
  }
}
