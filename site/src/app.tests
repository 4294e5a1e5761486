import test_tabs { css, open_tab, wait }
import ./playing { open_at_halt }

with test_tabs

test "the ride stops for a pause, and then goes on to the halt" {
  tab = open_tab("/?cave=7")
  tab.set_frame_rate(4)
  tab.click("Climb down")
  tab.click("Pause")
  wait(20s)
  expect tab.is_visible("Paused")
  tab.press("p")
  wait(20s)
  expect tab.is_visible("Point")
}

test "the rock is solid until the guess is in, and then it clears" {
  tab = open_at_halt()
  tab.type("Turn", "-90")
  wait(1s)
  expect tab.color_at(css("canvas"), 420.0, 225.0).r > 80
  tab.click("Point")
  wait(2s)
  expect tab.color_at(css("canvas"), 420.0, 225.0).r < 10
}

// `stet profile` of this test gives the ride's frame rate.
test "the longest route sets off at the full frame rate" {
  set_time_limit(120s)
  tab = playing.open_game(bends: 12)
  tab.set_frame_rate(60)
  tab.click("Climb down")
  wait(10s)
  expect playing.whereabouts(tab) == "12 bends · halt 1 of 3 · 19 m crawled"
}
