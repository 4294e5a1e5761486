import ./outcome { trip_with }
import ./seen
import ./tendency { Tendency }

pub fn after(outcomes: [Outcome]) -> Logbook {
  var logbook = Logbook()
  for outcome in outcomes { logbook.add_trip(outcome) }
  logbook
}

test "good arrows lengthen the route, however bad the distances were" {
  expect after([trip_with(2, [30], guessed_meters: 1)]).bends == 3
}

test "one bad arrow keeps the route as it is, however good the rest were" {
  expect after([trip_with(2, [0]), trip_with(3, [0, 31])]).bends == 3
}

test "good arrows on another length count for nothing" {
  expect after([trip_with(2, [0]), trip_with(2, [0]), trip_with(5, [0])]).bends == 3
}

test "the longest route stays the longest" {
  var logbook = Logbook()
  for _ in 0..20 { logbook.add_trip(trip_with(logbook.bends, [0])) }
  expect logbook.bends == 12 and logbook.log.size == 20
}

test "a practiced cave is seen at every length, and is noted once" {
  var logbook = Logbook()
  for bends in [2, 2, 3] { logbook.note_seen(CaveName { seed: 7, bends }) }
  expect logbook.unlogged.size == 1 and logbook.log.is_empty() and logbook.bends == 2
  expect seen.first_unseen(7, logbook, Logbook()) == 8
  expect not logbook.add_trip(Outcome { ..trip_with(2, [0]), seed: 7 }) and logbook.bends == 2
  expect not logbook.add_trip(Outcome { ..trip_with(3, [0]), seed: 7 })
  expect logbook.add_trip(Outcome { ..trip_with(3, [0]), seed: 8 })
}

test "a logbook from before practice keeps everything when a practiced cave is added" {
  trips = `"bends":5,"log":[{"seed":7,"bends":2,"marks":[{"degrees_off":82,"guessed_meters":10,"true_meters":18}],"tendency":{"percent":30,"explains_arrows":true,"is_unclear":false}}]`
  var logbook = json.decode<Logbook>("\{{trips}}")
  logbook.note_seen(CaveName { seed: 9, bends: 4 })
  expect json.encode(logbook) == "\{{trips}," + `"practiced":[{"seed":9,"bends":4}]}`
}

test "the usual feel for turns waits for three trips with a habit, and leaves out the others" {
  base = trip_with(2, [50])
  lost = Outcome { ..base, tendency: Tendency { percent: 170, explains_arrows: false } }
  steady = Outcome { ..base, tendency: Tendency { percent: 90, explains_arrows: true } }
  expect after([lost]).usual_percent() is none
  expect after([base, lost, steady]).usual_percent() is none
  expect after([base, lost, steady, steady]).usual_percent() == 87
}

test "a removed trip's cave stays seen, and the length that it earned stays too" {
  passed = Outcome { ..trip_with(2, [0]), seed: 7 }
  var logbook = after([passed])
  logbook.remove(logbook.choose(0))
  expect logbook.log.is_empty() and logbook.bends == 3
  expect not logbook.add_trip(passed) and seen.first_unseen(7, logbook, Logbook()) == 8
  expect json.encode(logbook)
    == `{"bends":3,"log":[],"practiced":[{"seed":7,"bends":2}],"gaps":[0]}`
}

test "once an older page has dropped the serials, a choice takes no trip with other figures" {
  var logbook = after([trip_with(2, [40]), trip_with(2, [50]), trip_with(2, [60])])
  logbook.remove(logbook.choose(0))
  chosen = logbook.choose(0)
  var resaved = after(logbook.log)
  resaved.remove(chosen)
  expect resaved.log == logbook.log
}

type Step = finish_trip | ask(u8) | say_yes(u8) | erase

// Every trip here has the same figures. The model tells them apart by giving each a tag.
test "any number of waiting questions each remove just their own trip" (steps: List<Step>) {
  twin = trip_with(2, [90])
  var logbook = after([twin; 4]), tags: List<Int> = [-4, -3, -2, -1]
  var waiting = List<(Choice, Int)>()
  for now, step in steps {
    match step {
      :finish_trip => {
        logbook.add_trip(twin)
        tags.push(now)
      }
      :ask(row) => if not tags.is_empty() {
        waiting.push((logbook.choose(row % tags.size), tags[row % tags.size]))
      }
      :say_yes(tab) => if not waiting.is_empty() {
        (chosen, tag) = waiting[tab % waiting.size]
        logbook.remove(chosen)
        tags.retain(other => other != tag)
      }
      :erase => (logbook, tags) = (logbook.started_over(), [])
    }

    logbook = json.decode<Logbook>(json.encode(logbook))
    expect logbook.log.size == tags.size
    for (chosen, tag) in waiting { expect logbook.position_of(chosen) == tags.find(tag) }
  }
}
