// The state of the game, and everything that the player can do to it.
import router
import storage
import extra/gestures { Motion }
import ./rules/aim { Aim }
import ./rules/cave
import ./rules/progress { Outcome, Progress }
import ./rules/score { Fix }
import ./rules/survey
import ./rules/trip { Trip }
import ./scene/chart { Bounds, Orbit }
import ./scene/ride
import ./scene/scenery { Scenery }

// After a guess, the view swings back to the passage before the ride goes on.
pub const seconds_to_face_ahead = 1.4

// The player gets a moment to look through the rock before the view pulls back.
const seconds_of_clearing = 2.8

pub type Phase = cellar | riding | aiming | clearing | overview | replay

live saved = storage.slot("progress", Progress())
pub live record = @saved.value

pub var phase = Phase.cellar
pub var trip = Trip(cave.dig(first_seed(), @record.bends))
pub var scenery = Scenery(@trip.cave)

// How long this phase has lasted, not counting pauses.
pub var seconds = 0.0
pub var is_paused = false
pub live is_moving = @phase is :riding | :replay

// How many strides along the passage the view is.
pub var along = ride.start
pub live station_in_view = @along.to_int_clamped(low: 0)

// The guess that's being made at a halt.
const blank_guess = Fix { aim: Aim {}, meters: 10 }
pub var draft = blank_guess

// The view trails a little behind the arrow, since a sudden jump would lose the player's bearings.
pub var gaze = Aim {}
const seconds_of_lag = 0.1

// These are for the transparent cave, once the trip is over.
pub var outcome: Outcome? = none
pub var chosen_halt = 0
pub var orbit = Orbit { aim: Aim {} }
pub live halts = @trip.revealed()
pub live felt_percent = F64(@outcome?.tendency.percent else 100)
pub live bounds = Bounds(@halts, @felt_percent)

const degrees_a_pixel = 0.3

// An address such as ?cave=7 chooses the first cave.
fn first_seed() -> u32 {
  u32.of(router.query("cave")?.to_int() else -1) else random_seed()
}

fn random_seed() -> u32 { u32(Random.below(1_000_000)) }

fn enter(next: Phase) { (@phase, @seconds, @is_paused) = (next, 0.0, false) }

// The cave is dug afresh, since another tab may have changed the length.
pub fn descend() { start_trip(@trip.cave.seed, :riding) }

pub fn set_out_again() { start_trip(random_seed(), :riding) }

pub fn start_over() {
  @saved.set(Progress())
  start_trip(random_seed(), :cellar)
}

fn start_trip(seed: u32, first: Phase) {
  @trip = Trip(cave.dig(seed, @record.bends))
  @scenery = Scenery(@trip.cave)
  (@along, @outcome) = (ride.start, none)
  enter(first)
}

pub fn toggle_pause() { @is_paused = @is_moving and not @is_paused }

pub fn advance(elapsed: F64) {
  if @is_paused { return }
  @seconds += elapsed
  @gaze = @gaze.mix(@draft.aim, 1.0 - (-elapsed / seconds_of_lag).exp())
  match @phase {
    :riding => ride_on()
    :clearing if @seconds >= seconds_of_clearing => enter(:overview)
    :replay => @along = ride.along(F64(cave.foot_of_shaft), F64(@trip.station()), @seconds)
    else => return
  }
}

fn ride_on() {
  halt = @trip.next_halt() else return
  last_halt = @trip.cave.halts[..@trip.guesses.size].last()
  moving = if last_halt is none { @seconds } else { max(@seconds - seconds_to_face_ahead, 0.0) }
  @along = ride.along(last_halt.map(station => F64(station)) else ride.start, F64(halt), moving)
  for _ in @trip.station()..@station_in_view { @trip.stride() }
  if @trip.is_halted() {
    (@draft, @gaze) = (blank_guess, blank_guess.aim)
    enter(:aiming)
  }
}

pub fn aim_at(direction: Aim) {
  @draft.aim = Aim { ..direction, tilt: direction.tilt.clamp(-90.0, 90.0) }
}

pub fn guess_meters(meters: Int) { @draft.meters = meters.clamp(1, cave.furthest_halt) }

pub fn drag(motion: Motion) {
  (right, up) = (motion.dx * degrees_a_pixel, -motion.dy * degrees_a_pixel)
  if @phase == :aiming {
    aim_at(Aim { ..@draft.aim.turned(right), tilt: @draft.aim.tilt + up })
  } else if @phase == :overview {
    @orbit = Orbit {
      aim: Aim { turn: @orbit.aim.turn + right, tilt: (@orbit.aim.tilt + up).clamp(-90.0, 0.0) },
      zoom: (@orbit.zoom * motion.scale).clamp(0.7, 4.0),
    }
  }
}

pub fn point() {
  if @phase != :aiming { return }
  @trip.guess(@draft)
  if @trip.is_over() { reveal_cave() } else { enter(:riding) }
}

fn reveal_cave() {
  finished = progress.outcome_of(@trip) else return
  @saved.change(it => it.record(finished))
  @outcome = finished
  @chosen_halt = @halts.size - 1

  // The overview starts with "ahead" at the top, as it was on the dial.
  @orbit = Orbit { aim: Aim { turn: survey.facing(@halts[@chosen_halt].route), tilt: -55.0 } }
  enter(:clearing)
}

pub fn choose_halt(halt: Int) { @chosen_halt = halt }

pub fn start_replay() {
  @along = F64(cave.foot_of_shaft)
  enter(:replay)
}

pub fn end_replay() {
  // The view pulls back from the last halt, facing ahead.
  (@along, @draft, @gaze) = (F64(@trip.station()), blank_guess, blank_guess.aim)
  enter(:overview)
}
