import ./aim

fn route_of(cave: Cave) -> List<Station> {
  cave.passage.stations[..=cave.halts[cave.halts.size - 1]]
}

// Finds the bends from the stations alone, as runs of strides that each turn by over 2°.
fn measured_bends(route: [Station]) -> List<F64> {
  var bends = List<F64>(), turned = 0.0
  for end in 2..=route.size {
    turn = aim.wrapped(survey.facing(route[..end]) - survey.facing(route[..end - 1]))
    if turn.abs() > 2.0 {
      turned += turn
    } else if turned != 0.0 {
      bends.push(turned)
      turned = 0.0
    }
  }

  bends
}

test "a route has the bends that were asked for, climbs and doubles back" (
  seed: u32,
  bends: Bends,
) {
  route = route_of(dig(seed, bends))
  turns = measured_bends(route)
  expect turns.size == bends
  expect bends == 2 or turns.any(turn => turn.abs() > 149.0)

  var climbed = 0
  for i in 1..route.size { climbed += max(route[i].z - route[i - 1].z, 0) }
  expect climbed > 900
}

test "a halt is within range, and pointing back the way you came never passes" (
  seed: u32,
  bends: Bends,
) {
  cave = dig(seed, bends)
  for halt in cave.halts {
    truth = survey.true_fix(cave.passage.stations[..=halt])
    expect truth.meters <= 60
    for tilt in -90..=90 {
      guess = score.Fix { aim: Aim { turn: 180.0, tilt: F64(tilt) }, meters: 1 }
      expect not score.mark(guess, truth).is_well_pointed()
    }
  }
}

test "longer routes have more halts" {
  lengths: List<Bends> = [2, 3, 6, 7, 12]
  expect lengths.map(bends => dig(1, bends).halts.size) == [1, 2, 2, 3, 3]
}

test "the halts are spread along the route, with bends between them" {
  bends: Bends = each(2..=12)
  cave = dig(3, bends)
  var passed = 0
  for halt in cave.halts {
    so_far = measured_bends(cave.passage.stations[..=halt]).size
    expect bends / cave.halts.size <= so_far - passed <= bends.ceil_div(cave.halts.size)
    passed = so_far
  }
}

test "a seed always gives the same cave, and another seed gives another" {
  expect dig(7, 4) == dig(7, 4)
  expect dig(7, 4).passage != dig(8, 4).passage
}
