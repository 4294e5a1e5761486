// The page as a whole: pausing, the frame rate and random input.
import test_tabs { css, open_tab, wait }
import ./helpers/playing { finish, open_at_halt, open_game, whereabouts }

with test_tabs

test "the ride stops for a pause, and then goes on to the halt" {
  tab = open_tab("/?cave=7")
  tab.set_frame_rate(4)
  tab.click("Climb down")
  tab.click("Pause")
  wait(20s)
  expect tab.is_visible("Paused")
  tab.press("p")
  wait(20s)
  expect tab.is_visible("Point")
}

test "each press of P pauses or resumes once, however long it's held" {
  tab = open_game()
  tab.click("Climb down")
  for button in ["Resume", "Pause"] {
    tab.key_down("p")
    for _ in 0..each(0..4) { tab.key_repeat("p") }
    tab.key_up("p")
    expect tab.texts(css(".top-bar button")) == [button]
  }
}

test "the ride waits while its tab is hidden" {
  tab = open_game()
  tab.click("Climb down")
  tab.hide()
  wait(1m)
  tab.show()
  wait(500ms)
  expect whereabouts(tab) == "2 bends · halt 1 of 1 · 0 m crawled"
}

// `stet profile` of this test gives the ride's frame rate.
test "the longest route sets off at the full frame rate" {
  set_time_limit(120s)
  tab = open_game(bends: 12)
  tab.set_frame_rate(60)
  tab.click("Climb down")
  wait(10s)
  expect whereabouts(tab) == "12 bends · halt 1 of 3 · 19 m crawled"
}

test "random clicks and keys, from a halt or from the results, break nothing" {
  set_time_limit(120s)
  tab = open_at_halt()
  if each(false, true) { finish(tab, 0, 0, 1) }
  tab.run_random_steps(30)
}
