// Removing one trip from the logbook.
import test_tabs { BrowserTab, css }
import ./helpers/logbook_steps { erase, expect_logbook, expect_standing, open_logbook, remove }
import ./helpers/logbook_text {
  cut_off_logbook, four_trips, missed_cave_7, saved_logbook, saved_miss, saved_trip,
}
import ./helpers/playing {
  cellar_notices, climb_into, finish, open_at_halt, open_game, point, ride_to_halt, scores,
  store_logbook, stored_logbook,
}

with test_tabs

const as_played: List<Text> = [
  "4 2 88 100 82 Passed",
  "3 2 62 100 62 Missed",
  "2 2 53 100 52 Missed",
  "1 2 8 55 30 Missed",
]

fn first_version_trip(guessed: Int) -> Text {
  saved_trip(none, 45, guessed, 100, 90, is_unclear: none)
}

fn rows(tab: BrowserTab) -> List<Text> {
  tab.texts(css("tbody tr")).map(row => row.replace(" Remove", ""))
}

test "a trip goes only after a yes, and stays gone after a reload" {
  set_time_limit(120s)
  tab = open_game()
  for (cave, turn, tilt, meters) in [
    (7, 180, 0, 10), (8, 134, 24, 18), (11, 130, 20, 20), (9, 138, 11, 25),
  ] {
    climb_into(tab, cave)
    finish(tab, turn, tilt, meters)
  }

  tab.click("Logbook")
  tab.click("Remove trip 1")
  expect tab.is_visible("Remove trip 1?")
  expect tab.is_visible(
    "It had 2 bends, with Direction 8 and Distance 55. Your next route keeps its length, and this cave won’t count again."
  )
  tab.click("Cancel")
  expect rows(tab) == as_played and stored_logbook(tab) == four_trips
  expect_standing(tab, 3, 57)
  remove(tab, 1)
  for _ in 0..2 {
    expect rows(tab) == ["3 2 88 100 82 Passed", "2 2 62 100 62 Missed", "1 2 53 100 52 Missed"]
    expect_standing(tab, 3, 65)
    tab.reload()
    tab.click("Logbook")
  }
}

test "the length outlasts the trip that earned it, and the next trip is logged after the rest" {
  set_time_limit(120s)
  tab = open_logbook(saved: four_trips)
  remove(tab, 4)
  expect_standing(tab, 3, 48)
  climb_into(tab, 12)
  point(tab, 80, 52, 13)
  ride_to_halt(tab)
  finish(tab, 104, 51, 11)
  tab.click("Logbook")
  expect rows(tab)[0].starts_with("4 3 100 100 ") and rows(tab)[1..] == as_played[1..]
  expect tab.has_text(css(".standing"), "Your next route has 4 bends.")
}

test "a sorted logbook loses the row that was chosen, and stays sorted" {
  tab = open_logbook(saved: four_trips)
  for _ in 0..2 { tab.click("Direction") }
  tab.click(css("tbody tr:nth-child(2) button"))
  tab.click("Remove")
  expect rows(tab) == ["3 2 88 100 82 Passed", "2 2 53 100 52 Missed", "1 2 8 55 30 Missed"]
  expect_standing(tab, 3, 55)

  // That's the usual order too, but the header shows which one it's in.
  expect tab.texts(css("th[aria-sort=descending]")) == ["Direction"]
}

test "the results stay as they were when their own trip is removed" {
  set_time_limit(120s)
  tab = open_at_halt()
  finish(tab, -98, 19, 18)
  results = tab.texts(css(".results"))
  tab.click("Logbook")
  remove(tab, 1)
  expect tab.is_visible("No trips yet.")
  expect_standing(tab, 3, none)
  tab.click("Close")
  expect scores(tab) == ["Direction 100 / 100", "Distance 100 / 100"]
  expect tab.texts(css(".results")) == results
  tab.click("Logbook")
  erase(tab)
  expect_standing(tab, 2, none)
}

test "with no trips left, starting over is available if there's a length or a cave to forget" {
  (bends, names_cave) = (each(2, 3), each(false, true))
  trip = if names_cave { saved_miss(7) } else { first_version_trip(9) }
  tab = open_logbook(saved: saved_logbook(bends, trips: [trip]))
  remove(tab, 1)
  expect tab.is_enabled("Start over") == (bends > 2 or names_cave)
}

test "when the last page empties, the one before shows, and it stays if a trip is added" {
  set_time_limit(120s)
  tab = open_logbook(
    saved: saved_logbook(2, trips: List.filled_by(26, i => first_version_trip(i + 1)))
  )
  tab.click("Next page")
  expect rows(tab) == ["1 2 50 1 90 Missed"]
  tab.click("Remove trip 1")
  expect tab.is_visible(
    "It had 2 bends, with Direction 50 and Distance 1. Your next route keeps its length."
  )
  tab.click("Remove")
  expect rows(tab) == List.filled_by(25, i => "{25 - i} 2 50 {26 - i} 90 Missed")
  expect not tab.is_visible("Page 2") and tab.is_disabled("Next page")
  finish(open_at_halt(), 180, 0, 10)
  expect tab.is_visible("Page 2") and rows(tab).size == 25
}

test "a miss can't be removed so as to pass its cave from memory" {
  set_time_limit(120s)
  tab = open_logbook(saved: missed_cave_7)
  remove(tab, 1)
  tab.reload()
  expect cellar_notices(tab).starts_with("You’ve already seen this cave,")
  climb_into(tab, 7)
  finish(tab, -98, 19, 18)
  expect_logbook(tab, 2, [])
}

test "a yes removes the trip that was chosen, though another tab has renumbered it" {
  (first, second) = (open_logbook(saved: four_trips), open_logbook())
  chosen = each(3, 4)
  first.click("Remove trip {chosen}")
  remove(second, 1)
  first.click("Remove")
  kept = if chosen == 3 { "2 2 88 100 82 Passed" } else { "2 2 62 100 62 Missed" }
  for tab in [first, second] { expect rows(tab) == [kept, "1 2 53 100 52 Missed"] }
}

test "a yes removes nothing if another tab has removed that trip" {
  (first, second) = (open_logbook(saved: four_trips), open_logbook())
  first.click("Remove trip 3")
  remove(second, 3)
  first.click("Remove")
  for tab in [first, second] {
    expect rows(tab) == ["3 2 88 100 82 Passed"] + as_played[2..]
  }
}

test "old trips with the same figures are told apart" {
  first = open_logbook(saved: saved_logbook(2, trips: List.filled(4, first_version_trip(9))))
  first.click("Remove trip 2")
  other = each(1, 2, 3)
  remove(open_logbook(), other)
  first.click("Remove")
  expect rows(first).size == (if other == 2 { 3 } else { 2 })
}

test "a yes leaves alone the same trip played again, after another tab has started over" {
  set_time_limit(120s)
  (first, second) = (open_logbook(saved: missed_cave_7), open_logbook())
  first.click("Remove trip 1")
  erase(second)
  climb_into(second, 7)
  finish(second, 180, 0, 10)
  first.click("Remove")
  expect rows(first) == ["1 2 8 55 30 Missed"]
}

test "a yes keeps a trip that was saved while this tab slept" {
  tab = open_logbook(saved: missed_cave_7)
  tab.click("Remove trip 1")
  store_logbook(tab, four_trips, is_heard: false)
  tab.click("Remove")
  expect rows(tab) == ["3 2 88 100 82 Passed", "2 2 62 100 62 Missed", "1 2 53 100 52 Missed"]
  expect_standing(tab, 3, 65)
}

test "if the saved text is damaged while the question waits, a yes keeps it and the other trips" {
  tab = open_logbook(saved: four_trips)
  tab.click("Remove trip 1")
  store_logbook(tab, cut_off_logbook, is_heard: each(false, true))
  tab.click("Remove")
  tab.reload()
  tab.click("Logbook")
  expect rows(tab).size == 3 and tab.stored(:local, "progress.unread") == cut_off_logbook
}

// The removed row takes its button with it, and the table gets the focus.
fn has_focus(tab: BrowserTab) -> Bool { tab.name_of(css(".logbook :focus")) == "Past trips" }

fn tab_to(tab: BrowserTab, target: Str) {
  for _ in 0..30 {
    if tab.is_focused(target) { return }
    tab.press("tab")
  }

  panic("Tab never reached {target}")
}

fn remove_by_keys(tab: BrowserTab, trip: Int) {
  tab_to(tab, "Remove trip {trip}")
  tab.press("enter")
  expect tab.is_focused("Cancel")
  tab_to(tab, "Remove")
  tab.press("enter")
}

test "trips can be removed by keyboard alone, and the focus stays in the logbook" {
  set_time_limit(120s)
  tab = open_game()
  store_logbook(tab, four_trips)
  tab_to(tab, "Logbook")
  tab.press("enter")
  tab_to(tab, "Remove trip 1")
  for key in ["enter", "escape"] { tab.press(key) }
  expect rows(tab) == as_played and tab.is_focused("Remove trip 1")
  for _ in 0..2 {
    remove_by_keys(tab, 1)
    expect has_focus(tab)
  }

  expect rows(tab) == ["2 2 88 100 82 Passed", "1 2 62 100 62 Missed"]
  expect_standing(tab, 3, none)
  for trip in [2, 1] {
    remove_by_keys(tab, trip)
    expect has_focus(tab)
  }

  expect tab.is_visible("No trips yet.")
}

test "the focus comes back to the logbook if another tab took the row while the question waited" {
  first = open_logbook(saved: each(four_trips, missed_cave_7))
  top = rows(first).size
  first.press_in("Remove trip {top}", "enter")
  remove(open_logbook(), top)
  first.press_in(each("Cancel", "Remove"), "enter")
  expect has_focus(first) and rows(first).size == top - 1
}

test "a long, sorted list stays scrolled to where the removed trip was" {
  set_time_limit(120s)
  trips = List.filled_by(25, i => first_version_trip(i * 37 % 100 + 1))
  tab = open_logbook(saved: saved_logbook(2, trips: trips))
  tab.click("Distance")
  tab.press_in("Remove trip 10", "enter")
  place = tab.bounding_box("Remove trip 10").y
  tab.press_in("Remove", "enter")
  test_tabs.wait(1s)

  // Trip 2 has the next higher Distance.
  expect (tab.bounding_box("Remove trip 2").y - place).abs() < 1.0
}
