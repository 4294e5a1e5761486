// Digs a cave from a seed. This only proposes strides, and the Passage refuses any that break its
// rules, so nothing here can make a cave cut through itself.
import random { Rng }
import ./aim { Aim }
import ./passage { Passage, Station }
import ./score
import ./survey
import ./winding

pub const fewest_bends = 2
pub const most_bends = 12

// A route's length is counted in bends, which also fix how far it is to crawl.
pub type Bends = Int where fewest_bends <= it <= most_bends

// That's 12 m for each bend, and 12 m more for the way in.
fn route_strides(bends: Bends) -> Int { 40 * (bends + 1) }

// After this many proposals for one leg, the cave is taken to have dug itself into a corner.
const tries_for_a_leg = 20

// Right under the cellar, left and right would mean nothing. So halts keep this many millimeters
// to the side of the shaft.
const least_halt_offset = 6000

// No halt is more meters than this from the cellar, so the right distance can always be guessed.
pub const furthest_halt = 60

pub type Cave {
  pub readonly seed: u32,
  pub readonly bends: Bends,
  pub readonly passage: Passage,
  // The stations at which the cavers stop to point. The last is the end of the route.
  pub readonly halts: List<Int>,
  // The station at which each bend's leg ends, five strides before the next bend begins.
  pub readonly leg_ends: List<Int>,
}
  claim @halts.size >= 1
  // Each halt has a station of its own, past the shaft and short of the passage's end.
  claim every halt in @halts { foot_of_shaft < halt < @passage.stations.size - 1 }
  claim every i in 1..@halts.size { @halts[i - 1] < @halts[i] }
  claim every halt in @halts { can_point_from(@passage.stations[halt]) }
  // The route really has the length that it's said to have.
  claim winding.count_bends(@passage.stations[..@halts[@halts.size - 1] + 1]) == @bends
  claim @halts[@halts.size - 1] == route_strides(@bends)
  // There's a leg for each bend, in order, and the last ends with the route.
  claim @leg_ends.size == @bends and @leg_ends[@bends - 1] == @halts[@halts.size - 1]
  claim every end in @leg_ends { foot_of_shaft < end < @passage.stations.size - 1 }
  claim every i in 1..@leg_ends.size { @leg_ends[i - 1] < @leg_ends[i] }

// How far it is along the passage from the cellar to the last halt.
pub spec fn Cave.strides(self) -> Int { @halts[@halts.size - 1] }

// The cellar is at least 6 m to one side, and no more than 60 m away, to the nearest meter.
spec fn can_point_from(place: Station) -> Bool {
  aside = place.x * place.x + place.y * place.y
  aside >= 6000 * 6000 and aside + place.z * place.z < 60_500 * 60_500
}

pub fn dig(seed: u32, bends: Bends) -> Cave {
  claim result.seed == seed and result.bends == bends

  var rng = random.new(seed)
  loop {
    if try_digging(edit rng, seed, bends) is some(cave) { return cave }
  }
}

// The same cave as it's practiced, with a halt after every bend that ends in range of the cellar.
pub fn Cave.with_every_halt(self) -> Cave {
  claim result.seed == @seed and result.bends == @bends and result.passage == @passage
  claim result.leg_ends == @leg_ends
  claim result.halts == @leg_ends.filter(end => can_point_from(@passage.stations[end]))

  Cave { ..self, halts: @leg_ends.filter(end => is_in_range(@passage.stations[end])) }
}

// Bends are numbered from 1, and their whole `degrees` are to the right.
pub data Bend { number: Int, degrees: Int }

// The bends that are traveled between two halts, or from the cellar to a halt.
pub fn Cave.bends_between(self, from: Int, to: Int) -> List<Bend> {
  var found = List<Bend>(), start = 0
  for i, end in @leg_ends {
    if from < end <= to {
      degrees = survey.degrees_turned(@passage.stations[..=end], start)
      found.push(Bend { number: i + 1, degrees: degrees.round().to_int_clamped() })
    }

    start = end
  }

  found
}

table halt_count(bends: Bends) -> Int {
  2     => 1
  3..=6 => 2
  else  => 3
}

// The halts are evenly spread, and the last comes after the last bend.
fn has_halt_after(bend: Int, bends: Bends) -> Bool {
  count = halt_count(bends)
  bend * count / bends > (bend - 1) * count / bends
}

fn try_digging(edit rng: Rng, seed: u32, bends: Bends) -> Cave? {
  claim if result is some(cave) { cave.seed == seed and cave.bends == bends }

  var dug = try shaft(), halts = List<Int>(), leg_ends = List<Int>()
  hairpin = if bends > fewest_bends { rng.between(1, bends) } else { 0 }
  climb = rng.between(1, bends)
  for bend in 1..=bends {
    invariant every halt in halts { foot_of_shaft < halt < dug.stations.size }

    wish = Wish {
      doubles_back: bend == hairpin,
      climbs: bend == climb,
      ends_at_halt: has_halt_after(bend, bends),
      strides: if bend == bends { route_strides(bends) - (dug.stations.size - 1) } else { none },
    }

    dug = try with_some_leg(edit rng, dug, wish)
    leg_ends.push(dug.stations.size - 1)
    if wish.ends_at_halt { halts.push(dug.stations.size - 1) }
  }

  // The passage goes on into the dark beyond the last halt, though nobody travels that part.
  dug = try with_some_leg(edit rng, dug, Wish {})
  dug = try with_some_leg(edit rng, dug, Wish {})

  // The legs were meant to add up to the route's length, but it's the stations that count.
  end = halts[halts.size - 1]
  if end != route_strides(bends) or winding.count_bends(dug.stations[..=end]) != bends {
    return none
  }

  Cave { seed, bends, passage: dug, halts, leg_ends }
}

// The station at which the shaft has leveled out.
pub const foot_of_shaft = 29

// A drop through the cellar floor, which levels out and runs straight for a while.
fn shaft() -> Passage? {
  claim if result is some(dug) { dug.stations.size > foot_of_shaft }

  var dug = Passage()
  for station in 1..=foot_of_shaft + 13 {
    slope = ((station - foot_of_shaft) * 6).clamp(-90, 0)
    if not dig_stride(edit dug, Aim { tilt: F64(slope) }) { return none }
  }

  dug
}

data Wish {
  doubles_back: Bool = false,
  climbs: Bool = false,
  ends_at_halt: Bool = false,
  // A route's last leg has to take just the strides that are left.
  strides: Int? = none,
}

// A leg is a short straight, a bend and a longer straight. It starts and ends level, and is
// steepest in the middle. Its angles are in degrees.
data Leg { turn: Int, steepest: Int, bend_strides: Size, run_strides: Size }

const lead_strides = 5
const shortest_run = 8
const longest_run = 22

// Returns none if the bend that it drew doesn't suit the strides that were wished for.
fn propose_leg(edit rng: Rng, wish: Wish) -> Leg? {
  angle = if wish.doubles_back { rng.between(150, 180) } else { rng.between(40, 125) }

  // Bends differ in how tight they are, so that timing one doesn't give its angle away.
  bend_strides = angle.ceil_div(rng.between(4, 6))
  run_strides = match wish.strides {
    some(strides) => strides - lead_strides - bend_strides
    none => rng.between(shortest_run, longest_run)
  }

  if not shortest_run <= run_strides <= longest_run { return none }
  Leg {
    turn: if rng.chance(0.5) { angle } else { -angle },
    steepest: if wish.climbs { rng.between(18, 30) } else { rng.between(-30, 22) },
    bend_strides,
    run_strides,
  }
}

spec fn continues(longer: Passage, dug: Passage) -> Bool {
  longer.stations.size > dug.stations.size and longer.stations[..dug.stations.size] == dug.stations
}

fn with_some_leg(edit rng: Rng, dug: Passage, wish: Wish) -> Passage? {
  claim if result is some(longer) { continues(longer, dug) }
  claim if result is some(longer) and wish.ends_at_halt {
    can_point_from(longer.stations[longer.stations.size - 1])
  }

  for _ in 0..tries_for_a_leg {
    leg = propose_leg(edit rng, wish) else continue
    longer = with_leg(dug, leg) else continue
    if not wish.ends_at_halt or is_fair_halt(longer.stations) { return longer }
  }

  none
}

fn with_leg(dug: Passage, leg: Leg) -> Passage? {
  claim if result is some(longer) { continues(longer, dug) }

  var longer = copy dug
  heading = survey.facing(dug.stations)
  strides = lead_strides + leg.bend_strides + leg.run_strides
  for stride in 1..=strides {
    bent = (F64(stride - lead_strides) / F64(leg.bend_strides)).clamp(0.0, 1.0)
    steepness = (F64(stride) / F64(strides) * 180.0).to_radians().sin().powi(2)
    course = Aim { turn: heading + F64(leg.turn) * bent, tilt: F64(leg.steepest) * steepness }
    if not dig_stride(edit longer, course) { return none }
  }

  longer
}

fn dig_stride(edit dug: Passage, course: Aim) -> Bool {
  last = dug.stations[dug.stations.size - 1]
  step = (course.vector() * F64(passage.stride)).map(F64.round)
  dug.extend(Station {
    x: last.x + step.x.to_int_clamped(),
    y: last.y + step.y.to_int_clamped(),
    z: last.z + step.z.to_int_clamped(),
  })
}

// Pointing back down the passage must never be good enough, however the arrow is tilted.
fn is_fair_halt(route: [Station]) -> Bool {
  truth = survey.true_fix(route).aim.rounded().vector()
  least_miss = min(truth.x.hypot(max(truth.y, 0.0)), 1.0).asin().to_degrees()
  least_miss > F64(score.good_degrees + 1) and is_in_range(route[route.size - 1])
}

fn is_in_range(halt: Station) -> Bool {
  under_cellar = Station { ..passage.entrance, z: halt.z }
  too_far = furthest_halt * 1000 + 500
  passage.gap_squared(halt, under_cellar) >= least_halt_offset * least_halt_offset
    and passage.gap_squared(halt, passage.entrance) < too_far * too_far
}
