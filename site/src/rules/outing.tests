import ./aim { Aim }

// Makes a guess, and returns whether that gave a report.
fn ends_trip(edit outing: Outing) -> Bool {
  report = outing.point(Fix { aim: Aim {}, meters: 10 }) else return false
  entry = report.hand_in()
  expect entry is :trip(outcome) and outing.outcome == outcome
  true
}

type Step = climb_down | ride(F64) | ride_to_halt | point | ride_on | show_overview | replay(F64)

test "whatever the player does, a trip hands in one outcome, at its last guess" (
  steps: List<Step>,
) {
  to_the_end: List<Step> = [:climb_down, :ride_to_halt, :point]
  var outing = Outing(7, Logbook()), outcomes = 0
  for step in steps + to_the_end + steps {
    match step {
      :climb_down => outing.climb_down()
      :ride(along) => outing.ride_to(along)
      :ride_to_halt => outing.ride_to(F64.infinity())
      :point => if ends_trip(edit outing) { outcomes += 1 }
      :ride_on => outing.ride_on()
      :show_overview => outing.show_overview()
      :replay(along) => outing.replay_at(along)
    }

    expect outcomes == (if outing.phase.is_transparent() { 1 } else { 0 })
  }

  expect outcomes == 1
}

test "whatever the player does, practice shows an answer only once it has made its cave seen" (
  steps: List<Step>,
) {
  one_halt: List<Step> = [:climb_down, :ride_on, :ride_to_halt, :point]
  var logbook = Logbook(), outing = Outing.practice(7, 2, Logbook()), reports = 0
  for step in steps + one_halt + steps + one_halt + steps {
    match step {
      :climb_down => outing.climb_down()
      :ride(along) => outing.ride_to(along)
      :ride_to_halt => outing.ride_to(F64.infinity())
      :point => if outing.point(exact_guess(outing.trip)) is some(report) {
        expect not seen.enter(report.hand_in(), edit logbook, Logbook())
        reports += 1
      }
      :ride_on => outing.ride_on()
      :show_overview => outing.show_overview()
      :replay(along) => outing.replay_at(along)
    }

    expect reports == outing.trip.guesses.size and logbook.has_cave(7) == (reports > 0)
    expect outing.answer() is none or (reports == 1 and outing.trip.station() == 78)
    expect outing.phase.is_transparent() == (reports == 2)
    expect logbook.bends == 2 and logbook.log.is_empty()
  }

  expect reports == 2
}

fn exact_guess(played: Trip) -> Fix {
  survey.true_fix(played.cave.passage.stations[..=played.station()])
}

test "practice is never longer than the length that's been earned" {
  expect Outing.practice(7, each(2, 3, 12), Logbook()).trip.cave.bends == 2
}

test "the view goes where it's sent, between stations too, as far as the halt" {
  var outing = Outing(7, Logbook())
  outing.climb_down()
  for along in [-12.0, -0.25, 0.0, 0.5, 41.75, 119.5] {
    outing.ride_to(along)
    expect outing.viewpoint.along() == along and outing.phase == :riding
  }

  outing.ride_to(120.5)
  expect outing.viewpoint.along() == 120.0 and outing.phase == :aiming
  expect ends_trip(edit outing)
  outing.replay_at(50.5)
  expect outing.viewpoint.along() == 50.5 and outing.phase == :replay
  outing.show_overview()
  expect outing.viewpoint.along() == 120.0 and outing.phase == :overview
}

data Visit { seed: u32, bends: cave.Bends, points_well: Bool }

// Plays a whole trip, with every arrow at the cellar, or every arrow turned away from it.
fn outcome_of_visit(visit: Visit) -> Outcome {
  var played = Trip(cave.dig(visit.seed, visit.bends))
  while not played.is_over() {
    while not played.is_halted() { played.stride() }
    truth = survey.true_fix(played.cave.passage.stations[..=played.station()])
    played.guess(
      if visit.points_well { truth } else { Fix { ..truth, aim: truth.aim.turned(180.0) } }
    )
  }

  outcome_of(played) else panic("the trip is over")
}

test "in any run of trips, just the first under each number counts" {
  // These caves share a number, a length or neither. Digging is slow, so it's all done first.
  var visits = List<(Visit, Outcome)>()
  for seed in u32(7)..=9 {
    for bends in 2..=3 {
      for points_well in [false, true] {
        visit = Visit { seed, bends, points_well }
        visits.push((visit, outcome_of_visit(visit)))
      }
    }
  }

  // Every run of five is tried, which is enough to see all three numbers and then repeat two.
  for run in 0..visits.size.pow(5) {
    var logbook = Logbook(), seen = Set<u32>(), log = List<Outcome>(), bends = 2
    for place in 0..5 {
      (visit, outcome) = visits[run / visits.size.pow(place) % visits.size]
      is_first = not seen.has(visit.seed)
      if is_first {
        seen.add(visit.seed)
        log.push(outcome)
        if visit.points_well and visit.bends == bends { bends += 1 }
      }

      expect logbook.add_trip(outcome) == is_first
      expect logbook.bends == bends and logbook.log == log
    }
  }
}
