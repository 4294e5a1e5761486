import vectors { vec3 }
import ../words
import ./cave
import ./score { Fix }

// This goes 10 m north, turns right by 90°, and goes 10 m east.
const corner: List<Station> = [
  passage.entrance,
  Station { x: 0, y: 10_000, z: 0 },
  Station { x: 10_000, y: 10_000, z: 0 },
]

fn pointing(route: [Station], turn: F64) -> Halt {
  Halt { route, guess: Fix { aim: Aim { turn }, meters: 1 } }
}

test "someone who feels no turns imagines the cellar straight behind" {
  places = imagined(corner, 0.0)
  expect places[2] == vec3(10.0, 10.0, 0.0)
  expect (places[0] - vec3(-10.0, 10.0, 0.0)).length() < 1e-9
}

// With two equal legs and a right turn of t, the cellar is 180 - t / 2 to the right. So 153° means
// 60%, and 117° means 140%. The pull toward 100 takes back a tenth of each.
expect fit([pointing(corner, 153.0)]) == Tendency { percent: 64, explains_arrows: true }
expect fit([pointing(corner, 117.0)]) == Tendency { percent: 136, explains_arrows: true }
expect not fit([pointing(corner, -40.0)]).explains_arrows

test "true arrows give back the real route" (seed: u32) {
  dug = cave.dig(seed, 3)
  routes = dug.halts.map(halt => dug.passage.stations[..=halt])
  expect fit(routes.map(route => pointing(route, survey.true_fix(route).aim.turn))).percent == 100
  for i, place in imagined(routes[1], 100.0) {
    expect (place - routes[1][i].in_meters()).length() < 1e-6
  }
}

test "an imagined route keeps every stride's length and depth" (seed: u32, percent: Percent) {
  route = cave.dig(seed, 4).passage.stations
  places = imagined(route, F64(percent))
  expect places.size == route.size
  for i in 1..route.size {
    expect places[i].z.is_near(route[i].in_meters().z, 1e-6)
    expect (places[i] - places[i - 1]).length().is_near(0.3, 0.003)
  }
}

// A model of a caver who feels each turn as `percent` of its size, and keeps a running reckoning on
// the way in. It returns how many degrees to the right they'd point. It shares no code with
// `imagined`, which works back from the halt. If they were told the answer at a station, their
// reckoning is right as far as there.
fn reckoned_turn(route: [Station], percent: Int, told_at: Int = 0) -> F64 {
  var heading = 0.0, east = 0.0, north = 0.0, last_x = 0.0, last_y = 1.0
  for i in 1..route.size {
    (x, y) = (F64(route[i].x - route[i - 1].x), F64(route[i].y - route[i - 1].y))
    if x == 0.0 and y == 0.0 { continue }
    felt = if i <= told_at { 1.0 } else { F64(percent) / 100.0 }
    heading += (last_y * x - last_x * y).atan2(last_x * x + last_y * y) * felt
    east += x.hypot(y) * heading.sin()
    north += x.hypot(y) * heading.cos()
    (last_x, last_y) = (x, y)
  }

  turn = (-east).atan2(-north) - heading
  turn.sin().atan2(turn.cos()).to_degrees()
}

fn played_with_habit(dug: cave.Cave, percent: Int) -> List<Halt> {
  routes = dug.halts.map(halt => dug.passage.stations[..=halt])
  routes.map(route => pointing(route, reckoned_turn(route, percent)))
}

test "a steady habit is recovered from three halts" {
  dug = cave.dig(7, each(7, 12))
  percent: Percent = each(50, 70, 85, 115, 130, 150)
  expect fit(played_with_habit(dug, percent)) == Tendency { percent, explains_arrows: true }
}

// On a few caves, two habits give nearly the same arrows, and the fit takes the milder one.
test "on any cave, the fit finds the habit or a milder one that points nearly the same way" (
  seed: u32,
  bends: cave.Bends,
  percent: Percent,
) {
  halts = played_with_habit(cave.dig(seed, bends), percent)
  found = fit(halts)
  expect found.explains_arrows and (found.percent - 100).abs() <= (percent - 100).abs()
  for halt in halts {
    off = aim.wrapped(reckoned_turn(halt.route, found.percent) - halt.guess.aim.turn)
    expect off.abs() <= 0.15 * F64((percent - 100).abs()) + 1e-6
  }
}

test "a caver who feels turns at 150% isn't told that they underestimate them" {
  // In this cave, 58% points nearly the same way.
  expect words.habit(fit(played_with_habit(cave.dig(62, 2), 150)))
    != "You underestimated the turns."
}

type Slip = Int where -4 <= it <= 4

const habits = [40, 55, 70, 85, 115, 130, 145, 160]

fn name_of(percent: Int) -> Text {
  if percent < 100 { "You underestimated the turns." } else { "You exaggerated the turns." }
}

test "no caver is told the opposite of their habit, even if their hand slips a little" (
  seed: u32,
  bends: cave.Bends,
  slips: [Slip; 3],
) {
  set_time_limit(120s)
  dug = cave.dig(seed, bends)
  for percent in habits {
    var halts = played_with_habit(dug, percent)
    for i, edit halt in halts { halt.guess.aim.turn += F64(slips[i]) }
    expect words.habit(fit(halts)) != name_of(200 - percent)
  }
}

test "most cavers are told their habit, even on the shortest routes" {
  set_time_limit(120s)
  bends: cave.Bends = each(2, 3)
  var told = 0
  for seed in 0..50 {
    dug = cave.dig(u32(seed), bends)
    told += habits.count(
      percent => words.habit(fit(played_with_habit(dug, percent))) == name_of(percent)
    )
  }

  expect told * 100 >= 50 * habits.size * 90
}

type Turn = Int where -180 <= it <= 180
type Tilt = Int where -90 <= it <= 90

test "arrows that point the same way give the same habit, however they were set" (
  seed: u32,
  arrows: [(Turn, Tilt); 2],
  other_turn: Turn,
) {
  var halts = played_with_habit(cave.dig(seed, 3), 100)
  for i, (turn, tilt) in arrows {
    halts[i].guess.aim = Aim { turn: F64(turn), tilt: F64(tilt) }
  }

  found = fit(halts)
  for edit halt in halts {
    other = Aim { ..halt.guess.aim, turn: F64(other_turn) }
    if other.degrees_from(halt.guess.aim) < 0.01 { halt.guess.aim = other }
  }

  expect fit(halts) == found
}

test "a wild arrow at any one halt moves the fit, and isn't explained by it" {
  var halts = played_with_habit(cave.dig(3, 7), 100)
  halts[each(0..3)].guess.aim.turn += each(-60.0, 60.0)
  found = fit(halts)
  expect found.percent != 100 and not found.explains_arrows
}

test "whatever the three arrows are, no habit fits them all better" (seed: u32, turns: [i16; 3]) {
  var halts = played_with_habit(cave.dig(seed, 7), 100)
  for i, turn in turns { halts[i].guess.aim.turn = F64(turn % 180) }
  least = reckoned_cost(halts, fit(halts).percent)
  for percent in 30..=170 { expect least <= reckoned_cost(halts, percent) + 1e-6 }
}

fn reckoned_cost(halts: [Halt], percent: Int) -> F64 {
  misses = halts.map(halt => aim.wrapped(reckoned_turn(halt.route, percent) - halt.guess.aim.turn))
  misses.sum(miss => miss * miss) + (0.15 * F64(percent - 100)).powi(2)
}

test "the imagined cellar lies the way that a caver with that habit points" (
  seed: u32,
  bends: cave.Bends,
  percent: Percent,
) {
  for halt in played_with_habit(cave.dig(seed, bends), percent) {
    places = imagined(halt.route, F64(percent))
    home = Aim.along(places[0] - places[places.size - 1]).turned(-survey.facing(halt.route))
    expect aim.wrapped(home.turn - halt.guess.aim.turn).abs() < 1e-6
  }
}

// Practices a cave, with the arrow that `turn_at` gives for each halt's number and route.
fn practiced(dug: cave.Cave, turn_at: fn(Int, [Station]) -> F64) -> List<Halt> {
  var played = trip.Trip(dug, is_practice: true)
  while not played.is_over() {
    while not played.is_halted() { played.stride() }
    turn = turn_at(played.guesses.size, dug.passage.stations[..=played.station()])
    played.guess(Fix { aim: Aim { turn, tilt: 15.0 }, meters: 20 })
  }

  played.revealed()
}

fn practiced_with_habit(dug: cave.Cave, percent: Int) -> List<Halt> {
  told = [0] + dug.with_every_halt().halts
  practiced(dug, (halt, route) => reckoned_turn(route, percent, told_at: told[halt]))
}

test "in practice, only the turns since the previous halt are taken to be misjudged" {
  turns = [-161.0, 158.0, -108.0, -150.0, -145.0, -88.0, 17.0]
  halts = practiced(cave.dig(7, 7), (halt, _) => turns[halt])
  expect fit(halts) == Tendency { percent: 70, explains_arrows: true }
  expect not fit(halts.map(halt => Halt { ..halt, known_at: 0 })).explains_arrows
}

test "a steady habit is recovered from practice, even across a halt that's skipped" {
  (seed, bends) = each((7, 7), (143, 4), (14, 12))
  percent: Percent = each(50, 85, 150)
  found = fit(practiced_with_habit(cave.dig(u32(seed), bends), percent))
  expect found.is_known() and (found.percent - percent).abs() <= 1
}

test "in practice, an arrow that's too steep to fit still had its answer" {
  var halts = practiced_with_habit(cave.dig(7, 7), 70)
  halts[2].guess.aim = Aim { turn: 0.0, tilt: 90.0 }
  expect fit(halts) == Tendency { percent: 70, explains_arrows: true }
}

test "on any cave, a habit explains the arrows of a caver who practices with it" (
  seed: u32,
  bends: cave.Bends,
  percent: Percent,
) {
  for halt in practiced_with_habit(cave.dig(seed, bends), percent) {
    expect unexplained(halt, percent).abs() < 1e-6
  }
}
