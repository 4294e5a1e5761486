// Counts the bends of a route whose strides go these many millimeters east, north and up.
fn bends_along(strides: [(Int, Int, Int)]) -> Int {
  var route: List<Station> = [passage.entrance]
  for i, (east, north, up) in strides {
    route.push(Station { x: route[i].x + east, y: route[i].y + north, z: route[i].z + up })
  }

  count_bends(route)
}

const northward = (0, 300, 0)
const eastward = (300, 0, 0)

test "a straight, a shaft and a climb aren't bends" {
  expect count_bends([]) == 0 and bends_along([]) == 0
  expect bends_along([(0, 0, -300), (0, 200, -200), northward, (0, 200, 200), northward]) == 0
}

test "a bend counts once, to either side, and only when it has ended" {
  expect bends_along([northward, (200, 200, 0), eastward]) == 0
  expect bends_along([northward, (200, 200, 0), eastward, eastward]) == 1
  expect bends_along([northward, eastward, eastward, northward, northward]) == 2
}

test "a wobble of under 2° isn't a bend" {
  expect bends_along([northward, (10, 300, 0), (10, 300, 0)]) == 0
  expect bends_along([northward, (11, 300, 0), (11, 300, 0)]) == 1
}
