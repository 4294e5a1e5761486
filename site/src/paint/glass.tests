test "each halt's name goes with its own place, and the chosen one's comes first" {
  halts = [vec3(1.0, 0.0, 0.0), vec3(2.0, 0.0, 0.0), vec3(3.0, 0.0, 0.0)]
  names = halt_labels(halts, 2, true).map(label => (label.text, label.place.x, label.halt))
  expect names == [("Halt 3", 3.0, some(2)), ("Halt 1", 1.0, some(0)), ("Halt 2", 2.0, some(1))]
  expect halt_labels(halts, 1, false).map(label => label.text) == ["Halt 2"]
}
