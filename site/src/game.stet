// The state of the game, and everything that the player can do to it.
import router
import ./rules/cave
import ./rules/trip { Trip }
import ./scene/ride
import ./scene/scenery { Scenery }

pub type Phase = cellar | riding | aiming

pub var phase = Phase.cellar
pub var trip = Trip(cave.dig(first_seed(), cave.fewest_bends))
pub var scenery = Scenery(@trip.cave)

// How long this phase has lasted, not counting pauses.
pub var seconds = 0.0
pub var is_paused = false

// How many strides along the passage the view is.
pub var along = ride.start

// An address such as ?cave=7 chooses the first cave.
fn first_seed() -> u32 {
  u32.of(router.query("cave")?.to_int() else -1) else random_seed()
}

fn random_seed() -> u32 { u32(Random.below(1_000_000)) }

fn enter(next: Phase) { (@phase, @seconds, @is_paused) = (next, 0.0, false) }

pub fn descend() { enter(:riding) }

pub fn toggle_pause() { @is_paused = not @is_paused }

pub fn advance(elapsed: F64) {
  if @is_paused { return }
  @seconds += elapsed
  if @phase == :riding { ride_on() }
}

fn ride_on() {
  halt = @trip.next_halt() else return
  last_halt = @trip.cave.halts[..@trip.guesses.size].last()
  @along = ride.along(last_halt.map(station => F64(station)) else ride.start, F64(halt), @seconds)
  for _ in @trip.station()..@along.to_int_clamped() { @trip.stride() }
  if @trip.is_halted() { enter(:aiming) }
}
