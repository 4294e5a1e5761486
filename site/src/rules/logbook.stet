// The logbook of finished trips, and the rule for when the route gets longer.
import json { Json }
import ./cave { Bends, fewest_bends, most_bends }
import ./outcome { Outcome }
import ./score

// Only the number decides what's been seen. Older versions of the page need the bends too.
pub data CaveName { seed: u32, bends: Bends }
pub CaveName is Json

pub type Logbook {
  // The length of the next route.
  pub readonly bends: Bends,
  pub readonly log: List<Outcome>,
  // The caves that have been seen, but have no trip in the log.
  pub readonly unlogged: List<CaveName> = [],
  // How many trips had ever been logged when the player last started over.
  erased: Size = 0,
  // For each trip that's been removed since, how many of those in the log came before it.
  gaps: List<Int> = [],
}
  // The length changes only as a trip is logged that had that length, and was well pointed.
  claim every method {
    if @bends != old @bends {
      @log.get(old @log.size) is some(logged)
        and logged.bends == old @bends
        and logged.is_well_pointed()
    }
  }
  // Only `remove` takes a trip out of the logbook, and none is added for a cave that's already in
  // it.
  claim every method except [remove] {
    @log.size >= old @log.size and @log[..old @log.size] == old @log
  }
  claim every method {
    every added in old @log.size..@log.size {
      every i in 0..added { not share_a_cave(@log[i], @log[added]) }
    }
  }
  // No unlogged cave is forgotten, and no trip through one is added.
  claim every method {
    every name in old @unlogged { @unlogged.has(name) }
  }
  claim every method {
    every added in old @log.size..@log.size {
      every name in old @unlogged { not goes_through(@log[added], name) }
    }
  }

// Older versions of the page know the unlogged caves by this name.
pub Logbook is Json {
  unlogged as "practiced"
  omits_defaults = true
}

pub fn Logbook.new() -> Logbook { Logbook { bends: fewest_bends, log: [] } }

spec fn share_a_cave(one: Outcome, other: Outcome) -> Bool {
  one.seed is not none and one.seed == other.seed
}

spec fn goes_through(outcome: Outcome, name: CaveName) -> Bool { outcome.seed == some(name.seed) }

// Neither a trip nor practice has shown this trip's cave.
pub spec fn is_new_to(logbook: Logbook, outcome: Outcome) -> Bool {
  (every logged in logbook.log { not share_a_cave(logged, outcome) })
    and every name in logbook.unlogged { not goes_through(outcome, name) }
}

// Whether this logbook alone makes the cave seen. A tab may have two, so the page asks seen.stet.
pub fn Logbook.has_cave(self, seed: u32) -> Bool {
  @log.any(logged => logged.seed == some(seed)) or @unlogged.any(name => name.seed == seed)
}

// This cave's answer has been shown. Nothing else changes.
pub fn Logbook.note_seen(edit self, name: CaveName) {
  claim @bends == old @bends and @log == old @log
  claim @has_cave(name.seed)
  claim every other in @unlogged { other == name or (old @unlogged).has(other) }

  if not @has_cave(name.seed) { @unlogged.push(name) }
}

// Returns whether the trip was added, which it is unless this logbook has its cave already.
pub fn Logbook.add_trip(edit self, outcome: Outcome) -> ignorable Bool {
  spec is_first = is_new_to(old self, outcome)
  spec is_earned = is_first
    and outcome.bends == old @bends
    and every mark in outcome.marks { mark.degrees_off <= 30 }
  claim @bends == (if is_earned { min(old @bends + 1, 12) } else { old @bends })
  claim if is_first { @log == old @log + [outcome] } else { identical(self, old self) }
  claim result == is_first and @unlogged == old @unlogged

  // Nobody skips a length or loses one, and nobody who was lost at a halt is sent deeper.
  claim old @bends <= @bends <= old @bends + 1
  claim if any mark in outcome.marks { mark.direction_points() == 0 } { @bends == old @bends }

  if outcome.seed is some(seed) and @has_cave(seed) { return false }

  // A trip that began before another tab moved on may be of some other length.
  if outcome.bends == @bends and outcome.is_well_pointed() and @bends < most_bends { @bends += 1 }
  @log.push(outcome)
  true
}

// How many trips were ever logged before the one at this position. Positions shift, and two trips
// may have the same figures, but a trip keeps its serial and no other gets it.
pub fn Logbook.serial(self, position: Int) -> Int {
  @erased + position + @gaps.count(gap => gap <= position)
}

// A trip that the player has picked out, which can be found again after the logbook has changed.
// An older version of the page loses the serials when it saves, so the outcome has to match too.
pub type Choice { pub readonly serial: Int, pub readonly outcome: Outcome }

pub fn Logbook.choose(self, position: Int) -> Choice {
  require 0 <= position < @log.size
  claim result.outcome == @log[position]

  Choice { serial: @serial(position), outcome: @log[position] }
}

// Returns none if the trip has gone.
pub fn Logbook.position_of(self, chosen: Choice) -> Int? {
  claim if result is some(position) { 0 <= position < @log.size }
  claim every i, outcome in @log {
    (result == some(i)) == (outcome == chosen.outcome and @serial(i) == chosen.serial)
  }

  for position, outcome in @log {
    if outcome == chosen.outcome and @serial(position) == chosen.serial { return position }
  }

  none
}

// The trip's cave stays seen, or a miss could be removed and its cave passed from memory.
pub fn Logbook.remove(edit self, chosen: Choice) {
  claim @bends == old @bends
  claim if (old self).position_of(chosen) is some(gone) {
    @log == old @log[..gone] + old @log[gone + 1..] and every i in 0..=@log.size {
      @serial(i) == (old self).serial(if i < gone { i } else { i + 1 })
    }
  } else {
    identical(self, old self)
  }

  // No cave is forgotten, and none becomes seen.
  claim every seed: u32 { @has_cave(seed) == (old self).has_cave(seed) }

  position = @position_of(chosen) else return
  removed = @log.remove(position)
  @gaps = @gaps.map(gap => if gap > position { gap - 1 } else { gap }) + [position]
  if removed.seed is some(seed) { @note_seen(CaveName { seed, bends: removed.bends }) }
}

// A new logbook. Its serials carry on from this one's, since another tab may still hold a Choice.
pub fn Logbook.started_over(self) -> Logbook {
  claim result.bends == 2 and result.log.is_empty() and result.unlogged.is_empty()

  Logbook { ..Logbook(), erased: @serial(@log.size) }
}

// One wild arrow can look like a habit, so an average waits for this many trips that have one.
const trips_for_an_average = 3

// The player's usual feel for turns, over the trips that one habit explained.
pub fn Logbook.usual_percent(self) -> Int? {
  claim (result is none) == (@log.count(outcome => outcome.tendency.is_known()) < 3)

  explained = @log.filter(outcome => outcome.tendency.is_known())
  if explained.size < trips_for_an_average { return none }
  score.mean(explained.map(outcome => Int(outcome.tendency.percent)))
}
