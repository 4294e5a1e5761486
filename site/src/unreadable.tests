// What the player is told about a saved logbook that can't be read.
import test_tabs
import ./playing { cut_off_logbook, finish, notices, open_game, ride_to_halt }

with test_tabs

const notice = "Your saved logbook couldn’t be read, so the game is starting again at 2 bends."

test "the first screen says that the logbook couldn't be read, until a new one is saved" {
  set_time_limit(120s)
  tab = open_game()
  tab.store(:local, "progress", cut_off_logbook)
  for _ in 0..2 {
    tab.reload()
    expect notices(tab) == notice and tab.is_visible("This route has 2 bends.")
  }

  tab.click("Climb down")
  ride_to_halt(tab)
  expect tab.stored(:local, "progress") == cut_off_logbook
  finish(tab, -98, 19, 18)
  tab.reload()
  expect notices(tab) == "" and tab.is_visible("This route has 3 bends.")
  expect tab.stored(:local, "progress.unread") == cut_off_logbook
}
