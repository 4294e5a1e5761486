test "each halt's name goes with its own dot, and the chosen one's comes first" {
  places: List<Vector> = [vec3(1.0, 0.0, 0.0), vec3(2.0, 0.0, 0.0), vec3(3.0, 0.0, 0.0)]
  expect HaltsOnMap { places, chosen: 2, names_all: true }.names()
    == [(2, "Halt 3"), (0, "Halt 1"), (1, "Halt 2")]
  expect HaltsOnMap { places, chosen: 1, names_all: false }.names() == [(1, "Halt 2")]
}
