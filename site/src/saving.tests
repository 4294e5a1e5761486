// What the player is told when a change to the logbook can't be saved.
import test_tabs { BrowserTab, css }
import ./playing { climb_into, expect_standing, finish, point, remove, ride_to_halt }

with test_tabs

const not_saved = "Your changes couldn't be saved on this device."

fn dismiss(tab: BrowserTab, notice: Str) {
  expect tab.is_visible(notice)
  tab.click("Dismiss")
  expect not tab.is_visible(notice)
}

fn directions(tab: BrowserTab) -> List<Text> { tab.texts(css("tbody td:nth-child(3)")).reversed() }

fn miss_both_halts(tab: BrowserTab) {
  point(tab, 180, 0, 10)
  ride_to_halt(tab)
  finish(tab, 180, 0, 10)
}

// Four trips are saved, and then storage fills up. The tab is at the results of a fifth.
fn after_a_failed_save() -> BrowserTab {
  tab = playing.open_game()
  tab.store(:local, "progress", playing.four_trips)
  tab.set_storage_full(true)
  climb_into(tab, 20)
  miss_both_halts(tab)
  expect playing.scores(tab) == ["Direction 0 / 100", "Distance 83 / 100"]
  dismiss(tab, not_saved)
  tab
}

test "each removal, trip, practice answer and erasing that can't be saved brings the notice back" {
  set_time_limit(240s)
  tab = after_a_failed_save()
  tab.click("Logbook")
  remove(tab, 1)
  dismiss(tab, not_saved)
  tab.click("Close")
  tab.click("Try a new cave")
  ride_to_halt(tab)
  miss_both_halts(tab)
  dismiss(tab, not_saved)
  for button in ["Practice this cave", "Leave practice", "Practice"] { tab.click(button) }
  ride_to_halt(tab)
  point(tab, 180, 0, 10)
  dismiss(tab, not_saved)
  for button in ["Leave practice", "Logbook", "Start over", "Erase"] { tab.click(button) }
  expect tab.is_visible(not_saved)
  tab.reload()
  tab.click("Logbook")
  expect not tab.is_visible(not_saved) and directions(tab) == ["8", "53", "62", "88"]
  expect_standing(tab, 3, 57)
}

test "once there's room, the next change saves the earlier ones too, with no notice" {
  set_time_limit(120s)
  tab = after_a_failed_save()
  tab.set_storage_full(false)
  tab.click("Logbook")
  remove(tab, 1)
  expect not tab.is_visible(not_saved)
  tab.reload()
  tab.click("Logbook")
  expect directions(tab) == ["53", "62", "88", "0"]
  expect_standing(tab, 3, 65)
}
