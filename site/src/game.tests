// Which cave a trip sets out in, and at what length.
import test_tabs
import ./helpers/logbook_text { saved_logbook }
import ./helpers/playing {
  cellar_notices, finish, first_draw, open_address, open_at_halt, open_game, ride_to_halt, scores,
  store_logbook, stored_logbook, whereabouts,
}

with test_tabs

test "good pointing lengthens the route, and a reload remembers it" {
  tab = open_at_halt()
  finish(tab, -98, 19, 60)
  tab.click("Go deeper")
  expect whereabouts(tab) == "3 bends · halt 1 of 2 · 0 m crawled"
  tab.reload()
  tab.click("Climb down")
  expect whereabouts(tab) == "3 bends · halt 1 of 2 · 0 m crawled"
}

test "after a miss, the next route is no longer" {
  tab = open_at_halt()
  finish(tab, 180, 0, 10)
  missed = whereabouts(tab)
  tab.click("Try a new cave")
  ride_to_halt(tab)
  finish(tab, 180, 0, 10)
  expect whereabouts(tab) == missed
}

test "two tabs that pass the same length lengthen the route only once" {
  set_time_limit(120s)
  (first, second, waiting) = (open_at_halt(), open_at_halt(cave: 8), open_game())
  finish(first, -98, 19, 18)
  finish(second, 88, 24, 18)
  waiting.click("Climb down")
  expect whereabouts(waiting).starts_with("3 bends")
}

test "a tab that slept through another's save still digs at the saved length" {
  (before, after) = each((2, 5), (5, 2))
  tab = open_game(bends: before)
  store_logbook(tab, saved_logbook(after), is_heard: false)
  tab.click("Climb down")
  expect whereabouts(tab).starts_with("{after} bends")
}

test "the game goes on when nothing can be saved" {
  tab = open_at_halt()
  tab.set_storage_full(true)
  finish(tab, -98, 19, 18)

  // Reading the logbook again on waking mustn't lose the trip that wasn't saved.
  tab.hide()
  tab.show()
  tab.click("Go deeper")
  expect whereabouts(tab).starts_with("3 bends")
}

test "a saved length that no cave has is ignored" {
  tab = open_game(bends: 99)
  tab.click("Climb down")
  expect whereabouts(tab).starts_with("2 bends")
}

test "an address can choose the lowest number or the highest" {
  set_time_limit(120s)
  (cave, turn, tilt, meters) = each((0, 72, 18, 16), (4_294_967_295, 123, 15, 24))
  tab = open_at_halt(cave: cave)
  finish(tab, turn, tilt, meters)
  expect scores(tab) == ["Direction 100 / 100", "Distance 100 / 100"]
  expect stored_logbook(tab)?.contains("\"seed\":{cave},") == true
}

test "an address with no cave's number gives a drawn cave, whose trip counts" {
  set_time_limit(120s)
  tab = open_address("/?cave={each("4294967296", "-1", "abc")}")
  expect cellar_notices(tab) == ""
  tab.click("Climb down")
  ride_to_halt(tab)
  finish(tab, 180, 0, 10)
  expect stored_logbook(tab)?.contains("\"seed\":{first_draw},") == true
}
