// Steps that work the logbook's dialog, and read it back.
import test_tabs { BrowserTab, css }
import ./playing { open_game, store_logbook }

// Opens a new tab at its logbook. Without `saved`, that's the one that other tabs have.
pub fn open_logbook(saved: Str? = none) -> BrowserTab {
  tab = open_game()
  if saved is not none { store_logbook(tab, saved) }
  tab.click("Logbook")
  tab
}

// These three need the logbook to be open, and leave it so.
pub fn remove(tab: BrowserTab, trip: Int) {
  tab.click("Remove trip {trip}")
  tab.click("Remove")
}

pub fn erase(tab: BrowserTab) {
  tab.click("Start over")
  tab.click("Erase")
}

pub fn expect_standing(tab: BrowserTab, bends: Int, average: Int?) {
  habit = if average is some(percent) {
    " On average, you feel a turn as {percent}% of its real size."
  } else {
    ""
  }

  expect tab.texts(css(".standing")) == ["Your next route has {bends} bends.{habit}"]
}

// These two open the logbook, and close it again.
pub fn start_over(tab: BrowserTab) {
  tab.click("Logbook")
  erase(tab)
  tab.click("Close")
}

// Each result is "Passed" or "Missed". There have to be too few for an average.
pub fn expect_logbook(tab: BrowserTab, bends: Int, latest_first: [Text]) {
  tab.click("Logbook")
  expect_standing(tab, bends, none)
  expect tab.is_visible("No trips yet.") == latest_first.is_empty()
  expect tab.texts(css("tbody td:nth-last-child(2)")) == latest_first
  tab.click("Close")
}
