// Starting practice, and leaving it.
import test_tabs { css, wait }
import ./helpers/logbook_text { saved_logbook }
import ./helpers/playing {
  cellar_notices, first_draw, open_game, point, practice_to_halt, ride_to_halt, store_logbook,
  stored_logbook, whereabouts,
}

with test_tabs

const length = "Length of practice"

test "practice is offered from 2 bends up to the logbook's length, which is preset" {
  tab = open_game(bends: 4)
  expect tab.texts(css("option")) == ["2 bends", "3 bends", "4 bends"] and tab.value(length) == "4"
  tab.type(length, "3 bends")
  tab.click("Practice")
  expect whereabouts(tab) == "Practice · 3 bends · halt 1 of 3 · 0 m crawled"
}

test "the offer follows the length that another tab saves" {
  tab = open_game(bends: 4)
  store_logbook(tab, saved_logbook(6))
  expect tab.value(length) == "6"
  tab.type(length, "5 bends")
  store_logbook(tab, saved_logbook(2))
  expect tab.texts(css("option")) == ["2 bends"] and tab.value(length) == "2"
}

test "a tab that slept while another started over doesn't practice at its old length" {
  tab = open_game(bends: 5)
  store_logbook(tab, saved_logbook(2), is_heard: false)
  tab.click("Practice")
  expect whereabouts(tab).starts_with("Practice · 2 bends")
}

test "practice can be left while riding, paused, aiming or reading an answer" {
  set_time_limit(120s)
  tab = open_game()
  tab.click("Practice")
  moment = each("riding", "paused", "aiming", "reading")
  if moment == "paused" { tab.click("Pause") }
  if moment == "aiming" or moment == "reading" { ride_to_halt(tab) }
  if moment == "reading" { point(tab, 180, 0, 10) }
  expect whereabouts(tab).starts_with("Practice · ")
  tab.click("Leave practice")
  expect cellar_notices(tab) == "" and tab.is_focused("Climb down")
  expect (stored_logbook(tab) is not none) == (moment == "reading")
  tab.click("Climb down")
  wait(4s)
  expect whereabouts(tab) == "2 bends · halt 1 of 1 · 5 m crawled"
  expect not tab.is_visible("Leave practice")
}

test "leaving goes to a new cave, even if the number that's drawn has been practiced" {
  set_time_limit(120s)
  tab = practice_to_halt(cave: first_draw)
  point(tab, 180, 0, 10)
  tab.click("Leave practice")
  expect cellar_notices(tab) == "" and tab.is_visible("Climb down")
}
