// What the logbook lists, and starting over.
import test_tabs { BrowserTab, css }
import ./helpers/logbook_steps { erase, expect_standing, open_logbook }
import ./helpers/logbook_text { saved_logbook, saved_trip }
import ./helpers/playing { climb_into, finish, open_at_halt, whereabouts }

with test_tabs

test "the logbook lists each trip once, with the latest first" {
  set_time_limit(120s)
  tab = open_at_halt()
  finish(tab, 82, -19, 9)
  climb_into(tab, 8)
  finish(tab, 88, 24, 24)
  tab.click("Logbook")
  expect tab.texts(css("tbody tr")) == ["2 2 100 75 100 Passed Remove", "1 2 0 50 Missed Remove"]
  expect_standing(tab, 3, none)
}

fn old_miss(percent: Int, is_unclear: Bool? = none) -> Text {
  saved_trip(none, 45, 9, 9, percent, is_unclear: is_unclear)
}

test "an unclear habit isn't listed or averaged, and one that was saved without that field is" {
  trips = [old_miss(130), old_miss(58, is_unclear: true), old_miss(120), old_miss(110)]
  tab = open_logbook(saved: saved_logbook(2, trips: trips))
  expect tab.texts(css("tbody tr"))[2..]
    == ["2 2 50 100 Missed Remove", "1 2 50 100 130 Missed Remove"]
  expect_standing(tab, 2, 120)
}

test "no average is stated until three trips have a habit" {
  trips: Size = each(1, 2, 3)
  expect open_with_trips(trips).has_text(css(".standing"), "On average") == (trips == 3)
}

fn open_with_trips(count: Size) -> BrowserTab {
  open_logbook(saved: saved_logbook(2, trips: List.filled(count, old_miss(100))))
}

test "every page size shows its rows and keeps the focus, for a logbook of any length" {
  trips: Size = each(26, 50, 51, 101)
  tab = open_with_trips(trips)
  for rows in [10, 50, 100, 25] {
    tab.type("Rows per page", "{rows}")
    expect tab.count(css("tbody tr")) == min(rows, trips) and tab.is_focused("Rows per page")
  }
}

test "a new logbook says that it's empty" {
  tab = open_logbook()
  expect tab.is_visible("No trips yet.") and tab.is_disabled("Start over")
}

test "starting over asks first, and then goes back to the cellar and the shortest route" {
  set_time_limit(120s)
  tab = open_at_halt()
  finish(tab, -98, 19, 18)
  tab.click("Logbook")
  tab.click("Start over")
  tab.click("Cancel")
  expect tab.has_text(css(".standing"), "3 bends")
  erase(tab)
  expect tab.is_visible("No trips yet.")
  tab.click("Close")
  tab.click("Climb down")
  expect whereabouts(tab) == "2 bends · halt 1 of 1 · 0 m crawled"
}
