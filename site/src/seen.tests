// Caves that have been seen. At 2 bends, cave 8's cellar is 88° right, 24° up and 18 m away.
import test_tabs { BrowserTab, css }
import ./playing { finish, open_at_halt, ride_to_halt }

with test_tabs

fn miss(tab: BrowserTab) { finish(tab, 180, 0, 10) }

fn answer(tab: BrowserTab) { finish(tab, -98, 19, 18) }

fn climb_to_halt(tab: BrowserTab) {
  tab.click("Climb down")
  ride_to_halt(tab)
}

test "a cave whose answer was shown is scored and revealed again, but doesn't count" {
  set_time_limit(120s)
  tab = open_at_halt()
  miss(tab)
  expect tab.is_visible("Halt 1 82°")
  expect tab.texts(css(".scores > div")) == ["Direction 8 / 100", "Distance 55 / 100"]
  saved = tab.stored(:local, "progress")
  tab.reload()
  climb_to_halt(tab)
  answer(tab)
  expect tab.texts(css(".scores > div")) == ["Direction 100 / 100", "Distance 100 / 100"]
  expect tab.stored(:local, "progress") == saved
}
