import ./aim { Aim }
import ./survey

// Makes a guess, and returns whether that gave a report.
fn ends_trip(edit outing: Outing) -> Bool {
  report = outing.point(Fix { aim: Aim {}, meters: 10 }) else return false
  outcome = report.hand_in()
  expect outing.outcome == outcome
  true
}

type Step = climb_down | ride(F64) | ride_to_halt | point | show_overview | replay(F64)

test "whatever the player does, a trip hands in one outcome, at its last guess" (
  steps: List<Step>,
) {
  to_the_end: List<Step> = [:climb_down, :ride_to_halt, :point]
  var outing = Outing(7, Progress()), outcomes = 0
  for step in steps + to_the_end + steps {
    match step {
      :climb_down => outing.climb_down()
      :ride(along) => outing.ride_to(along)
      :ride_to_halt => outing.ride_to(F64.infinity())
      :point => if ends_trip(edit outing) { outcomes += 1 }
      :show_overview => outing.show_overview()
      :replay(along) => outing.replay_at(along)
    }

    expect outcomes == (if outing.phase.is_transparent() { 1 } else { 0 })
  }

  expect outcomes == 1
}

test "the view goes where it's sent, between stations too, as far as the halt" {
  var outing = Outing(7, Progress())
  outing.climb_down()
  for along in [-12.0, -0.25, 0.0, 0.5, 41.75, 119.5] {
    outing.ride_to(along)
    expect outing.viewpoint.along() == along and outing.phase == :riding
  }

  outing.ride_to(120.5)
  expect outing.viewpoint.along() == 120.0 and outing.phase == :aiming
  expect ends_trip(edit outing)
  outing.replay_at(50.5)
  expect outing.viewpoint.along() == 50.5 and outing.phase == :replay
  outing.show_overview()
  expect outing.viewpoint.along() == 120.0 and outing.phase == :overview
}

// With so few caves, trips often share a number, a length or both.
type FewSeeds = u32 where 7 <= it <= 8
type FewBends = Int where 2 <= it <= 3
data Visit { seed: FewSeeds, bends: FewBends, points_well: Bool }

// Plays a whole trip, with every arrow at the cellar, or every arrow turned away from it.
fn outcome_of_visit(visit: Visit) -> Outcome {
  var played = Trip(cave.dig(visit.seed, visit.bends))
  while not played.is_over() {
    while not played.is_halted() { played.stride() }
    truth = survey.true_fix(played.cave.passage.stations[..=played.station()])
    played.guess(
      if visit.points_well { truth } else { Fix { ..truth, aim: truth.aim.turned(180.0) } }
    )
  }

  progress.outcome_of(played) else panic("the trip is over")
}

test "in any run of trips, just the first through each cave counts" (visits: [Visit; 6]) {
  set_time_limit(120s)
  var record = Progress(), seen = Set<(u32, Int)>(), log = List<Outcome>(), bends = 2
  for visit in visits {
    outcome = outcome_of_visit(visit)
    if not seen.has((visit.seed, visit.bends)) {
      seen.add((visit.seed, visit.bends))
      log.push(outcome)
      if visit.points_well and visit.bends == bends { bends += 1 }
    }

    record.record(outcome)
    expect record.bends == bends and record.log == log
  }
}
