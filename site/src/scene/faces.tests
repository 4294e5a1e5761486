test "a turned solid shows from the outside" {
  faces =
    turned(vec3(0.0, 0.0, 0.0), vec3(0.0, 0.0, 2.0), [(0.0, 1.0), (1.0, 0.0)], vec3(1.0, 1.0, 1.0))
  expect faces.size == 6 and faces.all(face => face.normal.xy().dot(face.center.xy()) > 0.0)
}
