import ./aim

fn route_of(cave: Cave) -> List<Station> {
  cave.passage.stations[..=cave.halts[cave.halts.size - 1]]
}

// Finds the bends from the stations alone, as runs of strides that each turn by over 2°.
fn measured_bends(route: [Station]) -> List<F64> {
  var bends = List<F64>(), turned = 0.0
  for end in 2..=route.size {
    turn = aim.wrapped(survey.facing(route[..end]) - survey.facing(route[..end - 1]))
    if turn.abs() > 2.0 {
      turned += turn
    } else if turned != 0.0 {
      bends.push(turned)
      turned = 0.0
    }
  }

  bends
}

test "a route has the bends that were asked for, climbs and doubles back" (
  seed: u32,
  bends: Bends,
) {
  route = route_of(dig(seed, bends))
  turns = measured_bends(route)
  expect turns.size == bends
  expect bends == 2 or turns.any(turn => turn.abs() > 149.0)

  var climbed = 0
  for i in 1..route.size { climbed += max(route[i].z - route[i - 1].z, 0) }
  expect climbed > 900
}

test "a halt is within range, and pointing back the way you came never passes" (
  seed: u32,
  bends: Bends,
) {
  cave = dig(seed, bends)
  for halt in cave.halts {
    truth = survey.true_fix(cave.passage.stations[..=halt])
    expect truth.meters <= 60
    for tilt in -90..=90 {
      guess = score.Fix { aim: Aim { turn: 180.0, tilt: F64(tilt) }, meters: 1 }
      expect not score.mark(guess, truth).is_well_pointed()
    }
  }
}

test "longer routes have more halts" {
  lengths: List<Bends> = [2, 3, 6, 7, 12]
  expect lengths.map(bends => dig(1, bends).halts.size) == [1, 2, 2, 3, 3]
}

test "the halts are spread along the route, with bends between them" {
  bends: Bends = each(2..=12)
  cave = dig(3, bends)
  var passed = 0
  for halt in cave.halts {
    so_far = measured_bends(cave.passage.stations[..=halt]).size
    expect bends / cave.halts.size <= so_far - passed <= bends.ceil_div(cave.halts.size)
    passed = so_far
  }
}

test "a seed always gives the same cave, and another seed gives another" {
  expect dig(7, 4) == dig(7, 4)
  expect dig(7, 4).passage != dig(8, 4).passage
}

// Finds practice's halts from the stations alone, as the places that are five strides before each
// bend from the second on, and in range.
fn measured_halts(stations: [Station], bends: Bends) -> List<Int> {
  var straights = List<Int>(), was_turning = false
  for i in 1..stations.size {
    turn = aim.wrapped(survey.facing(stations[..=i]) - survey.facing(stations[..i]))
    if turn.abs() > 2.0 and not was_turning { straights.push(i - 1) }
    was_turning = turn.abs() > 2.0
  }

  straights[1..=bends].map(end => end - 5).filter(halt => {
    place = stations[halt].in_meters()
    place.xy().length() >= 6.0 and place.length().round() <= 60.0
  })
}

test "practice halts five strides before each next bend, unless that's out of range" (
  seed: u32,
  bends: Bends,
) {
  ordinary = dig(seed, bends)
  practiced = ordinary.with_every_halt()
  expect practiced.passage == ordinary.passage
  expect practiced.halts == measured_halts(ordinary.passage.stations, bends)
  expect ordinary.halts.all(halt => practiced.halts.has(halt))
}

// Each halt's meters crawled, with the numbers and whole degrees of the bends that led to it.
fn itinerary(cave: Cave) -> List<(Int, List<(Int, Int)>)> {
  var halts = List<(Int, List<(Int, Int)>)>(), from = 0
  for halt in cave.halts {
    bends = cave.bends_between(from, halt)
    halts.push(
      (
        survey.meters_traveled(cave.passage.stations[..=halt]),
        bends.map(bend => (bend.number, bend.degrees)),
      )
    )

    from = halt
  }

  halts
}

test "every bend is named at just one halt, in order, with its size and its side" (
  seed: u32,
  bends: Bends,
) {
  cave = dig(seed, bends).with_every_halt()
  named = itinerary(cave).flat_map(halt => halt.1)
  expect named.size == bends
  for i, turn in measured_bends(route_of(cave)) {
    expect named[i].0 == i + 1 and (F64(named[i].1) - turn).abs() < 0.5
  }
}

test "cave 7 with 4 bends has a halt after each" {
  expect itinerary(dig(7, 4).with_every_halt())
    == [(25, [(1, 160)]), (33, [(2, -43)]), (43, [(3, -67)]), (60, [(4, 120)])]
}

test "a halt that's too near the shaft is skipped, and the next one names both bends" {
  halts = itinerary(dig(143, 4).with_every_halt())
  expect halts.map(halt => halt.0) == [34, 42, 60] and halts[2].1 == [(3, 61), (4, 52)]
}

test "a halt that's too far from the cellar is skipped too" {
  // Bend 11 ends 63 m away.
  halts = itinerary(dig(14, 12).with_every_halt())
  expect halts.size == 11 and halts[10] == (156, [(11, -98), (12, -65)])
}

test "a bend of 180° keeps its side" {
  expect dig(58, 3).bends_between(0, 160).map(bend => bend.degrees) == [113, -180, 42]
  expect dig(81, 3).bends_between(0, 160).map(bend => bend.degrees) == [180, -41, -88]
}
