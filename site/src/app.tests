import test_tabs { open_tab, wait }

with test_tabs

test "the ride stops for a pause, and then goes on to the halt" {
  tab = open_tab("/?cave=7")
  tab.set_frame_rate(4)
  tab.click("Climb down")
  tab.click("Pause")
  wait(20s)
  expect tab.is_visible("Paused")
  tab.click("Resume")
  wait(20s)
  expect tab.is_visible("Point")
}
