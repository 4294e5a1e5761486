// Removing one trip from the logbook.
import test_tabs { BrowserTab, css }
import ./playing { finish, open_at_halt, open_game, ride_to_halt }

with test_tabs

fn saved_trip(cave: Int, degrees_off: Int, guessed: Int, meters: Int, percent: Int) -> Text {
  mark = "\"degrees_off\":{degrees_off},\"guessed_meters\":{guessed},\"true_meters\":{meters}"
  felt = "\"percent\":{percent},\"explains_arrows\":true,\"is_unclear\":false"
  "\{\"seed\":{cave},\"bends\":2,\"marks\":[\{{mark}}],\"tendency\":\{{felt}}}"
}

fn saved_logbook(bends: Int, trips: [Text]) -> Text {
  "\{\"bends\":{bends},\"log\":[{trips.join(",")}]}"
}

// The first test plays these trips, and the others start from what it saves.
const four_trips = saved_logbook(3, [
  saved_trip(7, 82, 10, 18, 30),
  saved_trip(8, 42, 18, 18, 52),
  saved_trip(11, 34, 20, 20, 62),
  saved_trip(9, 10, 25, 25, 82),
])

const as_played: List<Text> = [
  "4 2 88 100 82 Passed",
  "3 2 62 100 62 Missed",
  "2 2 53 100 52 Missed",
  "1 2 8 55 30 Missed",
]

// The page's first version named no cave, and had no `is_unclear`.
fn first_version_trip(guessed: Int) -> Text {
  saved_trip(0, 45, guessed, 100, 90).replace(`"seed":0,`, "").replace(`,"is_unclear":false`, "")
}

fn open_logbook(saved: Str? = none) -> BrowserTab {
  tab = open_game()
  if saved is not none { tab.store(:local, "progress", saved) }
  tab.click("Logbook")
  tab
}

fn remove(tab: BrowserTab, trip: Int) {
  tab.click("Remove trip {trip}")
  tab.click("Remove")
}

fn rows(tab: BrowserTab) -> List<Text> {
  tab.texts(css("tbody tr")).map(row => row.replace(" Remove", ""))
}

fn expect_standing(tab: BrowserTab, bends: Int, average: Int?) {
  habit = if average is some(percent) {
    " On average, you feel a turn as {percent}% of its real size."
  } else {
    ""
  }

  expect tab.texts(css(".standing")) == ["Your next route has {bends} bends.{habit}"]
}

fn climb_into(tab: BrowserTab, cave: Int) {
  tab.visit("/?cave={cave}")
  tab.click("Climb down")
  ride_to_halt(tab)
}

test "a trip goes only after a yes, and stays gone after a reload" {
  set_time_limit(120s)
  tab = open_game()
  for (cave, turn, tilt, meters) in [
    (7, 180, 0, 10), (8, 134, 24, 18), (11, 130, 20, 20), (9, 138, 11, 25),
  ] {
    climb_into(tab, cave)
    finish(tab, turn, tilt, meters)
  }

  tab.click("Logbook")
  tab.click("Remove trip 1")
  expect tab.is_visible("Remove trip 1?")
  expect tab.is_visible(
    "It had 2 bends, with Direction 8 and Distance 55. Your next route keeps its length, and this cave won’t count again."
  )
  tab.click("Cancel")
  expect rows(tab) == as_played and tab.stored(:local, "progress") == four_trips
  expect_standing(tab, 3, 57)
  remove(tab, 1)
  for _ in 0..2 {
    expect rows(tab) == ["3 2 88 100 82 Passed", "2 2 62 100 62 Missed", "1 2 53 100 52 Missed"]
    expect_standing(tab, 3, 65)
    tab.reload()
    tab.click("Logbook")
  }
}

test "the length outlasts the trip that earned it, and the next trip is logged after the rest" {
  set_time_limit(120s)
  tab = open_logbook(saved: four_trips)
  remove(tab, 4)
  expect_standing(tab, 3, 48)
  climb_into(tab, 12)
  playing.point(tab, 80, 52, 13)
  ride_to_halt(tab)
  finish(tab, 104, 51, 11)
  tab.click("Logbook")
  expect rows(tab)[0].starts_with("4 3 100 100 ") and rows(tab)[1..] == as_played[1..]
  expect tab.has_text(css(".standing"), "Your next route has 4 bends.")
}

test "a sorted logbook loses the row that was chosen, and stays sorted" {
  tab = open_logbook(saved: four_trips)
  for _ in 0..2 { tab.click("Direction") }
  tab.click(css("tbody tr:nth-child(2) button"))
  tab.click("Remove")
  expect rows(tab) == ["3 2 88 100 82 Passed", "2 2 53 100 52 Missed", "1 2 8 55 30 Missed"]
  expect_standing(tab, 3, 55)

  // That's the usual order too, but the header shows which one it's in.
  expect tab.texts(css("th[aria-sort=descending]")) == ["Direction"]
}

test "the results stay as they were when their own trip is removed" {
  set_time_limit(120s)
  tab = open_at_halt()
  finish(tab, -98, 19, 18)
  results = tab.texts(css(".results"))
  tab.click("Logbook")
  remove(tab, 1)
  expect tab.is_visible("No trips yet.")
  expect_standing(tab, 3, none)
  tab.click("Close")
  expect playing.scores(tab) == ["Direction 100 / 100", "Distance 100 / 100"]
  expect tab.texts(css(".results")) == results
  for button in ["Logbook", "Start over", "Erase"] { tab.click(button) }
  expect_standing(tab, 2, none)
}

test "with no trips left, starting over is available if there's a length or a cave to forget" {
  (bends, names_cave) = (each(2, 3), each(false, true))
  trip = if names_cave { saved_trip(7, 82, 10, 18, 30) } else { first_version_trip(9) }
  tab = open_logbook(saved: saved_logbook(bends, [trip]))
  remove(tab, 1)
  expect tab.is_enabled("Start over") == (bends > 2 or names_cave)
}

test "when the last page empties, the one before shows, and it stays if a trip is added" {
  set_time_limit(120s)
  tab = open_logbook(saved: saved_logbook(2, List.filled_by(26, i => first_version_trip(i + 1))))
  tab.click("Next page")
  expect rows(tab) == ["1 2 50 1 90 Missed"]
  tab.click("Remove trip 1")
  expect tab.is_visible(
    "It had 2 bends, with Direction 50 and Distance 1. Your next route keeps its length."
  )
  tab.click("Remove")
  expect rows(tab) == List.filled_by(25, i => "{25 - i} 2 50 {26 - i} 90 Missed")
  expect not tab.is_visible("Page 2") and tab.is_disabled("Next page")
  finish(open_at_halt(), 180, 0, 10)
  expect tab.is_visible("Page 2") and rows(tab).size == 25
}

test "a miss can't be removed so as to pass its cave from memory" {
  set_time_limit(120s)
  tab = open_logbook(saved: playing.missed_cave_7)
  remove(tab, 1)
  tab.reload()
  expect playing.notices(tab).starts_with("You’ve already seen this cave.")
  climb_into(tab, 7)
  finish(tab, -98, 19, 18)
  tab.click("Logbook")
  expect tab.is_visible("No trips yet.")
  expect_standing(tab, 2, none)
}
