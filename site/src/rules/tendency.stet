// Explains the player's arrows by one habit: feeling every turn as some percentage of its real
// size.
import json { Json }
import ./aim { Aim, Vector }
import ./passage { Station }
import ./survey
import ./trip { Halt }

const least_percent = 30
const most_percent = 170

// Under 100, turns are underestimated, and over 100 they're exaggerated.
pub type Percent = Int where least_percent <= it <= most_percent

// On a winding route, a wild percentage can fit by luck. So each point away from 100 counts against
// a fit as this many degrees of error would.
const degrees_for_a_point = 0.15

// A fit that leaves the arrows further off than this doesn't really explain them.
const loosest_fit_degrees = 25.0

// A hand can slip by this many degrees, which is too little to tell two habits apart by.
const slip_degrees = 5.0

// An arrow that's tilted by more than this says too little about left and right.
const steepest_arrow = 80.0

pub type Lean = underestimates | neither | exaggerates

pub fn lean(percent: Percent) -> Lean {
  if percent < 95 { :underestimates } else if percent > 105 { :exaggerates } else { :neither }
}

// It's unclear if a habit that leans the other way would fit about as well.
pub data Tendency { percent: Percent, explains_arrows: Bool, is_unclear: Bool = false }
pub Tendency is Json

// Whether the percentage can be taken for the player's habit.
pub fn Tendency.is_known(self) -> Bool { @explains_arrows and not @is_unclear }

// How many degrees a 90° bend feels like.
pub fn Tendency.right_angle(self) -> Int { (90 * @percent + 50) / 100 }

// The route as it would be if each turn were `percent` of its size, with the same strides and
// slopes. It ends where the caver really is, facing the same way, so it's the cellar that moves.
// Turns before the station `known_at` keep their real size.
pub fn imagined(route: [Station], percent: F64, known_at: Int = 0) -> List<Vector> {
  var place = route[route.size - 1].in_meters(), heading = survey.facing(route), turned = 0.0
  var places: List<Vector> = [place]
  for i in reverse 1..route.size {
    stride = route[i].in_meters() - route[i - 1].in_meters()
    course = Aim.along(stride)
    if i >= known_at { turned += aim.wrapped(course.turn - heading) }
    heading = course.turn
    place = place - course.turned(turned * (percent / 100.0 - 1.0)).vector() * stride.length()
    places.push(place)
  }

  places.reversed()
}

// Finds the habit that best explains how far left or right the arrows pointed.
pub fn fit(all_halts: [Halt]) -> Tendency {
  halts = all_halts.filter(halt => halt.guess.aim.tilt.abs() <= steepest_arrow)
  var best: Percent = 100, least_cost = F64.infinity()
  for percent in least_percent..=most_percent {
    cost = misfit(halts, percent) + (F64(percent - 100) * degrees_for_a_point).powi(2)
    if cost < least_cost { (best, least_cost) = (percent, cost) }
  }

  Tendency {
    percent: best,
    explains_arrows: halts.all(halt => unexplained(halt, best).abs() <= loosest_fit_degrees),
    is_unclear: halts.is_empty() or opposite_fits_too(halts, best),
  }
}

fn opposite_fits_too(halts: [Halt], best: Percent) -> Bool {
  opposite: Lean = match lean(best) {
    :underestimates => :exaggerates
    :exaggerates => :underestimates
    :neither => return false
  }

  about_as_good = misfit(halts, best) + F64(halts.size) * slip_degrees.powi(2)
  for percent in least_percent..=most_percent {
    if lean(percent) == opposite and misfit(halts, percent) <= about_as_good { return true }
  }

  false
}

fn misfit(halts: [Halt], percent: Percent) -> F64 {
  halts.sum(halt => unexplained(halt, percent).powi(2))
}

// How many degrees the arrow lay to the side of the imagined cellar.
fn unexplained(halt: Halt, percent: Percent) -> F64 {
  places = imagined(halt.route, F64(percent), known_at: halt.known_at)
  expected = Aim.along(places[0] - places[places.size - 1]).turn - survey.facing(halt.route)
  aim.wrapped(halt.guess.aim.turn - expected)
}
