// Which caves have been seen, and so which trips count.
//
// A tab goes by two logbooks: its `own`, and the one that other tabs have saved `elsewhere` since
// this one stopped being able to save. Nearly always, that second one is empty.
import ./logbook { CaveName, Logbook, is_new_to }
import ./outcome { Outcome }

// One number can dig the same bends at two lengths, so it's seen at every length or at none.
pub fn is_seen(seed: u32, own: Logbook, elsewhere: Logbook) -> Bool {
  own.has_cave(seed) or elsewhere.has_cave(seed)
}

// The first number, from `drawn` on, that hasn't been seen.
pub fn first_unseen(drawn: u32, own: Logbook, elsewhere: Logbook) -> u32 {
  claim every logged in own.log + elsewhere.log { logged.seed != some(result) }
  claim every name in own.unlogged + elsewhere.unlogged { name.seed != result }

  var seed = drawn
  while is_seen(seed, own, elsewhere) { seed += 1 }
  seed
}

// What a guess can give the logbook: a finished trip, or a cave in which practice showed an answer.
pub type Entry = trip(Outcome) | practice(CaveName)

// Either kind makes its cave seen. Returns whether it's a trip that counts.
pub fn enter(entry: Entry, edit own: Logbook, elsewhere: Logbook) -> ignorable Bool {
  claim result
    == (entry is :trip(outcome) and is_new_to(old own, outcome) and is_new_to(elsewhere, outcome))
  claim if result and entry is :trip(outcome) {
    own.log == old own.log + [outcome]
      and (own.bends == old own.bends or outcome.bends == old own.bends)
  } else {
    own.log == old own.log and own.bends == old own.bends
  }

  claim every name in old own.unlogged { own.unlogged.has(name) }
  claim match entry {
    :trip(outcome) => if outcome.seed is some(seed) { own.has_cave(seed) }
    :practice(name) => own.has_cave(name.seed)
  }

  match entry {
    :practice(name) => own.note_seen(name)
    :trip(outcome) => if outcome.seed is some(seed) and is_seen(seed, own, elsewhere) {
      own.note_seen(CaveName { seed, bends: outcome.bends })
    } else {
      return own.add_trip(outcome)
    }
  }

  false
}
