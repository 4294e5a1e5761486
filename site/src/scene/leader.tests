import ../rules/cave

test "the leader keeps out of the player's way, right to the last halt" {
  dug = cave.dig(u32(each(0..5)), 4)
  stations = dug.passage.stations
  for station in 0..=dug.halts[1] {
    eye = stations[station].in_meters()
    expect crawling(stations, F64(station)).all(face => (face.center - eye).length() > 2.0)
  }
}
