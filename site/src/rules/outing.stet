// A trip as the player goes through it: which part of the game is on, and where the view is. The
// page keeps one Outing in a var, so no handler can get these out of step with the trip.
import ./cave { Bends }
import ./logbook { CaveName, Logbook }
import ./outcome { Outcome, outcome_of }
import ./score { Fix }
import ./seen { Entry }
import ./survey
import ./trip { Answer, Trip }

pub type Phase = cellar | riding | aiming | answer | clearing | overview | replay

pub fn Phase.is_transparent(self) -> Bool { self is :clearing | :overview | :replay }

// A place on the center line, which is `past` strides beyond a station.
pub data Spot { station: Int, past: F64 = 0.0 }

// The ride starts some way before the hole, standing in the cellar.
pub const in_cellar = Spot { station: 0, past: -12.0 }

// How many strides along the passage it is.
pub fn Spot.along(self) -> F64 { F64(@station) + @past }

// The spot that's nearest to `along`, from one station to another.
fn Spot.between(first: Int, last: Int, along: F64) -> Spot {
  station = along.to_int_clamped(first, last)
  if station == last { return Spot { station } }
  least = if station == 0 { in_cellar.past } else { 0.0 }
  Spot { station, past: (along - F64(station)).max_ignoring_nan(least).min_ignoring_nan(1.0) }
}

pub type Outing {
  pub readonly phase: Phase,
  pub readonly trip: Trip,
  pub readonly viewpoint: Spot,
  pub readonly outcome: Outcome?,
}
  // The cave is transparent just when the last guess is in, and the scores are this trip's.
  claim @phase.is_transparent() == @trip.is_over()
  claim @outcome == outcome_of(@trip)
  // The player aims just when a guess is owed.
  claim (@phase == :aiming) == @trip.is_halted()
  claim if @phase == :cellar { @trip.station() == 0 }
  // Only practice stops for an answer, and only at the halt that has just had its guess.
  claim if @phase == :answer {
    @trip.is_practice
      and @trip.guesses.size >= 1
      and @trip.station() == @trip.cave.halts[@trip.guesses.size - 1]
      and @viewpoint.past == 0.0
  }
  // The view is on the stride after the trail's last station, and a replay keeps to the trail.
  claim @viewpoint.station == @trip.station() or @phase == :replay
  claim 0 <= @viewpoint.station <= @trip.station()
  claim (@viewpoint.past >= 0.0 or @viewpoint.station == 0) and @viewpoint.past <= 1.0
  // A guess is made from the very place that it's marked for, and no view goes past the last one.
  claim if (@trip.is_halted() or @trip.is_over()) and @viewpoint.station == @trip.station() {
    @viewpoint.past == 0.0
  }
  // Nothing swaps the cave or takes back a stride.
  claim every method {
    @trip.cave == old @trip.cave and @trip.station() >= old @trip.station()
  }
  // Practice never becomes an ordinary trip, nor the other way round.
  claim every method { @trip.is_practice == old @trip.is_practice }
  // Only pointing changes the guesses, so nothing else ends a trip or reopens one.
  claim every method except [point] { identical(@trip.guesses, old @trip.guesses) }
  // Nothing else brings up an answer either, so none shows without its report.
  claim every method except [point] { @phase != :answer or old @phase == :answer }

pub fn Outing.new(seed: u32, logbook: Logbook) -> Outing {
  claim result.trip.cave.seed == seed and result.trip.cave.bends == logbook.bends
  claim result.phase == :cellar and not result.trip.is_practice

  waiting_for(Trip(cave.dig(seed, logbook.bends)))
}

// Another tab may have started over since `bends` was chosen, so it's cut to the length that's been
// earned.
pub fn Outing.practice(seed: u32, bends: Bends, logbook: Logbook) -> Outing {
  claim result.trip.cave.seed == seed and result.trip.cave.bends == min(bends, logbook.bends)
  claim result.phase == :cellar and result.trip.is_practice

  waiting_for(Trip(cave.dig(seed, min(bends, logbook.bends)), is_practice: true))
}

fn waiting_for(take trip: Trip) -> Outing {
  proved require trip.station() == 0 and trip.guesses.is_empty()

  Outing { phase: :cellar, trip, viewpoint: in_cellar, outcome: none }
}

pub fn Outing.climb_down(edit self) {
  claim @phase == (if old @phase == :cellar { Phase.riding } else { old @phase })

  if @phase == :cellar { @phase = :riding }
}

// Rides on to a place that's this many strides from the cellar, but not back, nor past a halt.
pub fn Outing.ride_to(edit self, along: F64) {
  claim if old @phase == :riding and (old @trip).next_halt() is some(halt) {
    @trip.station() == along.to_int_clamped(old @trip.station(), halt)
  } else {
    identical(self, old self)
  }

  if @phase != :riding { return }
  @viewpoint = Spot.between(@trip.station(), @trip.cave.halts[@trip.guesses.size], along)
  for _ in @trip.station()..@viewpoint.station { @trip.stride() }
  if @trip.is_halted() { @phase = :aiming }
}

// An entry on its way to the logbook. It can't be copied or dropped, so code that would save it
// twice, or forget to, doesn't compile.
pub unique type Report { entry: Entry } must finish

pub fn Report.hand_in(take self) -> Entry {
  claim result == @entry

  Report { entry } = take self
  entry
}

// An ordinary trip gives a report at the guess that ends it, which happens only once. Practice
// gives one at every guess, which names the cave and has no marks.
pub fn Outing.point(edit self, guess: Fix) -> Report? {
  claim if @trip.is_practice {
    (result is not none) == (old @phase == :aiming)
  } else {
    (result is not none) == (@trip.is_over() and not old @trip.is_over())
  }

  claim if result is some(report) {
    match report.entry {
      :trip(outcome) => not @trip.is_practice and outcome_of(@trip) == some(outcome)
      :practice(name) =>
        @trip.is_practice and name.seed == @trip.cave.seed and name.bends == @trip.cave.bends
    }
  }

  claim if old @phase == :aiming {
    identical(@trip.guesses, old @trip.guesses + [guess])
  } else {
    identical(self, old self)
  }

  if @phase != :aiming { return none }
  @trip.guess(guess)
  @outcome = outcome_of(@trip)
  @phase = if @trip.is_over() { :clearing } else if @trip.is_practice { :answer } else { :riding }
  if @trip.is_practice {
    return Report { entry: :practice(CaveName { seed: @trip.cave.seed, bends: @trip.cave.bends }) }
  }

  Report { entry: :trip(try @outcome) }
}

// The answer that's on show, between a guess in practice and riding on.
pub fn Outing.answer(self) -> Answer? {
  claim (result is not none) == (@phase == :answer)
  claim if result is some(answer) {
    identical(answer.guess, @trip.guesses[@trip.guesses.size - 1])
      and identical(
        answer.truth,
        survey.true_fix(@trip.cave.passage.stations[..@trip.station() + 1]),
      )
  }

  if @phase == :answer { @trip.answers().last() } else { none }
}

pub fn Outing.ride_on(edit self) {
  claim @phase == (if old @phase == :answer { Phase.riding } else { old @phase })

  if @phase == :answer { @phase = :riding }
}

// The view pulls back from the last halt.
pub fn Outing.show_overview(edit self) {
  if @trip.is_over() {
    (@phase, @viewpoint) = (:overview, Spot { station: @trip.station() })
  }
}

// Replays the route at a place that's this many strides from the cellar.
pub fn Outing.replay_at(edit self, along: F64) {
  if @trip.is_over() {
    (@phase, @viewpoint) = (:replay, Spot.between(0, @trip.station(), along))
  }
}
