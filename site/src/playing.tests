// Steps that the page's tests share.
import test_tabs { BrowserTab, becomes_true, css, open_tab }

pub fn open_game() -> BrowserTab {
  tab = open_tab("/?cave=7")
  tab.set_frame_rate(4)
  tab
}

pub fn ride_to_halt(tab: BrowserTab) {
  expect becomes_true(60s, () => tab.is_visible(css(".aiming")))
}

pub fn open_at_halt() -> BrowserTab {
  tab = open_game()
  tab.click("Climb down")
  ride_to_halt(tab)
  tab
}
