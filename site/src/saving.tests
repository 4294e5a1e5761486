// What the player is told when a change to the logbook can't be saved.
import random
import test_tabs { BrowserTab, css }
import ./playing { climb_into, expect_standing, finish, point, remove, ride_to_halt }

with test_tabs

const not_saved = "Your changes couldn't be saved on this device."

const overtaken =
  "Another tab has changed the logbook, so this one can’t save. Reloading drops what wasn’t saved."

fn dismiss(tab: BrowserTab, notice: Str) {
  expect tab.is_visible(notice)
  tab.click("Dismiss")
  expect not tab.is_visible(notice)
}

fn directions(tab: BrowserTab) -> List<Text> { tab.texts(css("tbody td:nth-child(3)")).reversed() }

fn miss_both_halts(tab: BrowserTab) {
  point(tab, 180, 0, 10)
  ride_to_halt(tab)
  finish(tab, 180, 0, 10)
}

// Four trips are saved, and then storage fills up. The tab is at the results of a fifth.
fn after_a_failed_save() -> BrowserTab {
  tab = playing.open_game()
  tab.store(:local, "progress", playing.four_trips)
  tab.set_storage_full(true)
  climb_into(tab, 20)
  miss_both_halts(tab)
  expect playing.scores(tab) == ["Direction 0 / 100", "Distance 83 / 100"]
  dismiss(tab, not_saved)
  tab
}

test "each removal, trip, practice answer and erasing that can't be saved brings the notice back" {
  set_time_limit(240s)
  tab = after_a_failed_save()
  tab.click("Logbook")
  remove(tab, 1)
  dismiss(tab, not_saved)
  tab.click("Close")
  tab.click("Try a new cave")
  ride_to_halt(tab)
  miss_both_halts(tab)
  dismiss(tab, not_saved)
  for button in ["Practice this cave", "Leave practice", "Practice"] { tab.click(button) }
  ride_to_halt(tab)
  point(tab, 180, 0, 10)
  dismiss(tab, not_saved)
  for button in ["Leave practice", "Logbook", "Start over", "Erase"] { tab.click(button) }
  expect tab.is_visible(not_saved)
  tab.reload()
  tab.click("Logbook")
  expect not tab.is_visible(not_saved) and directions(tab) == ["8", "53", "62", "88"]
  expect_standing(tab, 3, 57)
}

test "once there's room, the next change saves the earlier ones too, with no notice" {
  set_time_limit(120s)
  tab = after_a_failed_save()
  tab.set_storage_full(false)
  tab.click("Logbook")
  remove(tab, 1)
  expect not tab.is_visible(not_saved)
  tab.reload()
  tab.click("Logbook")
  expect directions(tab) == ["53", "62", "88", "0"]
  expect_standing(tab, 3, 65)
}

fn pass_cave_12(tab: BrowserTab) {
  climb_into(tab, 12)
  point(tab, 80, 52, 13)
  ride_to_halt(tab)
  finish(tab, 104, 51, 11)
}

test "a tab that another has overtaken says so, keeps off its work, and offers a reload" {
  set_time_limit(240s)
  first = after_a_failed_save()
  first.set_storage_full(false)
  second = playing.open_game()
  pass_cave_12(second)
  dismiss(first, overtaken)
  for tab in [first, second] { tab.click("Logbook") }
  remove(first, 1)
  expect first.is_visible(overtaken) and directions(second) == ["8", "53", "62", "88", "100"]
  first.click("Reload")
  first.click("Logbook")
  expect directions(first) == ["8", "53", "62", "88", "100"]
  expect first.has_text(css(".standing"), "Your next route has 4 bends.")
  remove(first, 1)
  for tab in [first, second] {
    expect notices(tab) == [] and directions(tab) == ["53", "62", "88", "100"]
    expect_standing(tab, 4, 74)
  }
}

type Change = removal | erasing | practice_answer | trip

// Each of these starts and ends at the first screen, and really changes the logbook. `check` runs
// just after the change.
fn make_change(tab: BrowserTab, wanted: Change, check: fn()) {
  tab.click("Logbook")
  has_trips = not tab.is_visible("No trips yet.")
  if has_trips and wanted is :removal | :erasing {
    if wanted == :removal {
      remove(tab, 1)
    } else {
      for it in ["Start over", "Erase"] { tab.click(it) }
    }

    check()
    tab.click("Close")
    return
  }

  tab.click("Close")
  tab.click(if wanted == :trip { "Climb down" } else { "Practice" })
  ride_to_halt(tab)
  if wanted == :trip { finish(tab, 0, -90, 1) } else { point(tab, 0, -90, 1) }
  check()
  if wanted == :trip { tab.click("Practice this cave") }
  tab.click("Leave practice")
}

fn notices(tab: BrowserTab) -> List<Text> {
  [not_saved, overtaken].filter(notice => tab.is_visible(notice)).map(notice => Text(notice))
}

type Step = change(Change) | fill_up | make_room

// Removals are the quickest, so they come up most.
const steps: List<Step> = [
  :change(:removal), :change(:removal), :change(:removal), :change(:removal),
  :change(:erasing), :change(:practice_answer), :change(:trip),
  :fill_up, :fill_up, :make_room,
]

test "whatever happens to storage, each change is either saved or said not to be" {
  set_time_limit(300s)
  var rng = random.new(each(0..3)), is_full = false
  tab = playing.open_game()
  tab.resize(640, 480)
  trips = List.filled_by(12, i => playing.saved_trip(100 + i, 50, 10, 18, 70))
  tab.store(:local, "progress", playing.saved_logbook(2, trips))
  for _ in 0..14 {
    match steps[rng.below(steps.size)] {
      :fill_up => is_full = true
      :make_room => is_full = false
      :change(wanted) => {
        before = tab.stored(:local, "progress")
        tab.set_storage_full(is_full)
        make_change(tab, wanted, () => {
          expect (tab.stored(:local, "progress") == before) == is_full
          expect notices(tab) == (if is_full { [not_saved] } else { [] })
          if is_full and rng.below(3) > 0 { dismiss(tab, not_saved) }
        })
      }
    }
  }
}
