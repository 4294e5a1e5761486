// The state of the game, and everything that the player can do to it.
import router
import extra/gestures { Motion }
import ./rules/aim { Aim }
import ./rules/cave { Bends }
import ./rules/logbook { Choice }
import ./rules/outcome { Outcome }
import ./rules/outing { Outing, Report }
import ./rules/score { Fix }
import ./rules/survey
import ./saving { newest_logbook }
import ./scene/chart { Bounds, Orbit }
import ./scene/easing { ease }
import ./scene/ride
import ./scene/scenery { Scenery }

// The player gets a moment to look through the rock before the view pulls back.
const seconds_of_clearing = 2.8

pub var current = Outing(first_seed(), saving.logbook)
pub live phase = @current.phase
pub live is_practice = @current.trip.is_practice
pub live answer = @current.answer()
pub var scenery = Scenery(@current.trip.cave)

pub live is_cave_below_seen = saving.is_seen(@current.trip.cave.seed)

// How long this phase has lasted, not counting pauses.
pub var seconds = 0.0
pub var is_paused = false
pub live is_moving = @phase is :riding | :replay

// How many strides along the passage the view is.
pub live along = @current.viewpoint.along()
pub live station_in_view = @current.viewpoint.station

// The guess that's being made at a halt.
const blank_guess = Fix { aim: Aim {}, meters: 10 }
pub var draft = blank_guess

// The view trails a little behind the arrow, since a sudden jump would lose the player's bearings.
pub var gaze = Aim {}
const seconds_of_lag = 0.1

// After a guess in practice, the arrow takes this long to swing to the cellar, and the view
// follows.
const seconds_to_face_cellar = 1.5

// These are for the transparent cave, once the trip is over.
pub live outcome = @current.outcome
pub var chosen_halt = 0
pub var orbit = Orbit { aim: Aim {} }
pub live halts = @current.trip.revealed()
pub live answers = @current.trip.answers()
pub live felt_percent = F64(@outcome?.tendency.percent else 100)
pub live bounds = Bounds(@halts, @felt_percent)

// Whether the trip was logged. That's settled at its last guess, whatever other tabs do later.
pub var did_count = false

const degrees_a_pixel = 0.3

// An address such as ?cave=7 chooses the first cave.
fn first_seed() -> u32 {
  u32.of(router.query("cave")?.to_int() else -1) else random_seed()
}

fn random_seed() -> u32 { u32(Random.below(1_000_000)) }

fn new_seed() -> u32 { saving.first_unseen(random_seed()) }

// Each phase has a clock of its own.
fn restart_clock() { (@seconds, @is_paused) = (0.0, false) }

// The cave is dug afresh, since another tab may have changed the length.
pub fn descend() { set_out(@current.trip.cave.seed) }

// This skips the first screen, so nothing could warn the player of a cave that's been seen.
pub fn set_out_again() { set_out(new_seed()) }

// This is the cave under the first screen, or the one that has just been traveled.
pub fn practice(bends: Bends) { set_out_to_practice(@current.trip.cave.seed, bends) }

pub fn practice_again() { set_out_to_practice(new_seed(), @current.trip.cave.bends) }

// Goes to the first screen, with a cave under it that hasn't been seen.
pub fn find_new_cave() { begin(Outing(new_seed(), newest_logbook())) }

pub fn start_over() {
  saving.change(it => it = it.started_over())
  find_new_cave()
}

pub fn remove_trip(chosen: Choice) { saving.change(it => it.remove(chosen)) }

fn begin(take next: Outing) {
  @current = next
  @scenery = Scenery(@current.trip.cave)
  restart_clock()
}

fn set_out(seed: u32) {
  var next = Outing(seed, newest_logbook())
  next.climb_down()
  begin(next)
}

fn set_out_to_practice(seed: u32, bends: Bends) {
  var next = Outing.practice(seed, bends, newest_logbook())
  next.climb_down()
  begin(next)
}

pub fn toggle_pause() { @is_paused = @is_moving and not @is_paused }

pub fn advance(elapsed: F64) {
  if @is_paused { return }
  @seconds += elapsed
  @gaze = @gaze.mix(@draft.aim, 1.0 - (-elapsed / seconds_of_lag).exp())
  match @phase {
    :riding => ride_toward_halt()
    :answer => turn_to_cellar()
    :clearing if @seconds >= seconds_of_clearing => show_overview()
    :replay => @current.replay_at(ride.replayed(@current.trip, @seconds))
    else => return
  }
}

fn ride_toward_halt() {
  @current.ride_to(ride.toward_halt(@current.trip, @seconds))
  if @phase == :aiming {
    (@draft, @gaze) = (blank_guess, blank_guess.aim)
    restart_clock()
  }
}

fn turn_to_cellar() {
  shown = @answer else return
  @draft.aim = shown.guess.aim.mix(shown.truth.aim, ease(0.0, seconds_to_face_cellar, @seconds))
}

pub fn aim_at(direction: Aim) {
  @draft.aim = Aim { ..direction, tilt: direction.tilt.clamp(-90.0, 90.0) }
}

pub fn guess_meters(meters: Int) { @draft.meters = meters.clamp(1, cave.furthest_halt) }

pub fn drag(motion: Motion) {
  (right, up) = (motion.dx * degrees_a_pixel, -motion.dy * degrees_a_pixel)
  if @phase == :aiming {
    aim_at(Aim { ..@draft.aim.turned(right), tilt: @draft.aim.tilt + up })
  } else if @phase == :overview {
    @orbit = Orbit {
      aim: Aim { turn: @orbit.aim.turn + right, tilt: (@orbit.aim.tilt + up).clamp(-90.0, 0.0) },
      zoom: (@orbit.zoom * motion.scale).clamp(0.7, 4.0),
    }
  }
}

pub fn point() {
  if @phase != :aiming { return }
  if @current.point(@draft) is some(report) { save(take report) }
  if @outcome is some(outcome) { frame_cave(outcome) }
  restart_clock()
}

pub fn ride_on() {
  if @phase != :answer { return }
  @current.ride_on()
  restart_clock()
}

fn save(take report: Report) { @did_count = saving.enter(report.hand_in()) }

fn frame_cave(finished: Outcome) {
  last = @halts.size - 1
  @chosen_halt = if @is_practice { finished.widest_miss() } else { last }

  // The overview starts with "ahead" at the top, as it was on the dial.
  @orbit = Orbit { aim: Aim { turn: survey.facing(@halts[last].route), tilt: -55.0 } }
}

fn show_overview() {
  @current.show_overview()
  restart_clock()
}

pub fn choose_halt(halt: Int) { @chosen_halt = halt }

pub fn start_replay() {
  @current.replay_at(ride.replayed(@current.trip, 0.0))
  restart_clock()
}

pub fn end_replay() {
  // The view pulls back from the last halt, facing ahead.
  (@draft, @gaze) = (blank_guess, blank_guess.aim)
  show_overview()
}
