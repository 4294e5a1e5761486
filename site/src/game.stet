// The state of the game, and everything that the player can do to it.
import router
import extra/gestures { Motion }
import ./rules/aim { Aim }
import ./rules/cave
import ./rules/score { Fix }
import ./rules/trip { Trip }
import ./scene/ride
import ./scene/scenery { Scenery }

// After a guess, the view swings back to the passage before the ride goes on.
pub const seconds_to_face_ahead = 1.4

pub type Phase = cellar | riding | aiming

pub var phase = Phase.cellar
pub var trip = Trip(cave.dig(first_seed(), cave.fewest_bends))
pub var scenery = Scenery(@trip.cave)

// How long this phase has lasted, not counting pauses.
pub var seconds = 0.0
pub var is_paused = false

// How many strides along the passage the view is.
pub var along = ride.start

// The guess that's being made at a halt.
const blank_guess = Fix { aim: Aim {}, meters: 10 }
pub var draft = blank_guess

// The view trails a little behind the arrow, since a sudden jump would lose the player's bearings.
pub var gaze = Aim {}
const seconds_of_lag = 0.1

const degrees_a_pixel = 0.3

// An address such as ?cave=7 chooses the first cave.
fn first_seed() -> u32 {
  u32.of(router.query("cave")?.to_int() else -1) else random_seed()
}

fn random_seed() -> u32 { u32(Random.below(1_000_000)) }

fn enter(next: Phase) { (@phase, @seconds, @is_paused) = (next, 0.0, false) }

pub fn descend() { enter(:riding) }

pub fn toggle_pause() { @is_paused = not @is_paused }

pub fn advance(elapsed: F64) {
  if @is_paused { return }
  @seconds += elapsed
  @gaze = @gaze.mix(@draft.aim, 1.0 - (-elapsed / seconds_of_lag).exp())
  if @phase == :riding { ride_on() }
}

fn ride_on() {
  halt = @trip.next_halt() else return
  last_halt = @trip.cave.halts[..@trip.guesses.size].last()
  moving = if last_halt is none { @seconds } else { max(@seconds - seconds_to_face_ahead, 0.0) }
  @along = ride.along(last_halt.map(station => F64(station)) else ride.start, F64(halt), moving)
  for _ in @trip.station()..@along.to_int_clamped() { @trip.stride() }
  if @trip.is_halted() {
    (@draft, @gaze) = (blank_guess, blank_guess.aim)
    enter(:aiming)
  }
}

pub fn aim_at(direction: Aim) {
  @draft.aim = Aim { ..direction, tilt: direction.tilt.clamp(-90.0, 90.0) }
}

pub fn guess_meters(meters: Int) { @draft.meters = meters.clamp(1, cave.furthest_halt) }

pub fn drag(motion: Motion) {
  (right, up) = (motion.dx * degrees_a_pixel, -motion.dy * degrees_a_pixel)
  if @phase == :aiming {
    aim_at(Aim { ..@draft.aim.turned(right), tilt: @draft.aim.tilt + up })
  }
}

pub fn point() {
  if @phase != :aiming { return }
  @trip.guess(@draft)
  enter(:riding)
}
