// What the player is told when a change to the logbook can't be saved.
import json
import random
import test_tabs { BrowserTab, css }
import ./helpers/logbook_steps { erase, expect_standing, remove }
import ./helpers/logbook_text { four_trips, saved_logbook, saved_trip }
import ./helpers/playing {
  climb_into, finish, open_at_halt, open_game, point, ride_to_halt, scores, store_logbook,
  stored_logbook,
}
import ./rules/logbook { Logbook }
import ./rules/outcome { Outcome }

with test_tabs

const not_saved = "Your changes couldn't be saved on this device."

const overtaken =
  "Another tab has changed the logbook, so this one can’t save. Reloading drops what wasn’t saved."

fn save_notices(tab: BrowserTab) -> List<Text> {
  [not_saved, overtaken].filter(notice => tab.is_visible(notice)).map(notice => Text(notice))
}

fn dismiss(tab: BrowserTab, notice: Str) {
  expect tab.is_visible(notice)
  tab.click("Dismiss")
  expect not tab.is_visible(notice)
}

fn directions(tab: BrowserTab) -> List<Text> { tab.texts(css("tbody td:nth-child(3)")).reversed() }

fn miss_both_halts(tab: BrowserTab) {
  point(tab, 180, 0, 10)
  ride_to_halt(tab)
  finish(tab, 180, 0, 10)
}

// Four trips are saved, and then storage fills up. The tab is at the results of a fifth.
fn after_a_failed_save() -> BrowserTab {
  tab = open_game()
  store_logbook(tab, four_trips)
  tab.set_storage_full(true)
  climb_into(tab, 20)
  miss_both_halts(tab)
  expect scores(tab) == ["Direction 0 / 100", "Distance 83 / 100"]
  dismiss(tab, not_saved)
  tab
}

test "a logbook with trips, practice and a removal is saved in the form that older pages read" {
  set_time_limit(120s)
  tab = open_at_halt()
  finish(tab, 180, 0, 10)
  tab.visit("/?cave=8")
  tab.click("Practice")
  ride_to_halt(tab)
  point(tab, 180, 0, 10)
  climb_into(tab, 9)
  finish(tab, 138, 11, 25)
  tab.click("Logbook")
  remove(tab, 1)
  expect stored_logbook(tab)
    == `{"bends":3,"log":[{"seed":9,"bends":2,"marks":[{"degrees_off":10,"guessed_meters":25,"true_meters":25}],"tendency":{"percent":82,"explains_arrows":true,"is_unclear":false}}],"practiced":[{"seed":8,"bends":2},{"seed":7,"bends":2}],"gaps":[0]}`
  erase(tab)
  expect stored_logbook(tab) == `{"bends":2,"log":[],"erased":2}`
}

test "each removal, trip, practice answer and erasing that can't be saved brings the notice back" {
  set_time_limit(240s)
  tab = after_a_failed_save()
  tab.click("Logbook")
  remove(tab, 1)
  dismiss(tab, not_saved)
  tab.click("Close")
  tab.click("Try a new cave")
  ride_to_halt(tab)
  miss_both_halts(tab)
  dismiss(tab, not_saved)
  for button in ["Practice this cave", "Leave practice", "Practice"] { tab.click(button) }
  ride_to_halt(tab)
  point(tab, 180, 0, 10)
  dismiss(tab, not_saved)
  for button in ["Leave practice", "Logbook"] { tab.click(button) }
  erase(tab)
  expect tab.is_visible(not_saved)
  tab.reload()
  tab.click("Logbook")
  expect not tab.is_visible(not_saved) and directions(tab) == ["8", "53", "62", "88"]
  expect_standing(tab, 3, 57)
}

test "once there's room, the next change saves the earlier ones too, with no notice" {
  set_time_limit(120s)
  tab = after_a_failed_save()
  tab.set_storage_full(false)
  tab.click("Logbook")
  remove(tab, 1)
  expect not tab.is_visible(not_saved)
  tab.reload()
  tab.click("Logbook")
  expect directions(tab) == ["53", "62", "88", "0"]
  expect_standing(tab, 3, 65)
}

fn pass_cave_12(tab: BrowserTab) {
  climb_into(tab, 12)
  point(tab, 80, 52, 13)
  ride_to_halt(tab)
  finish(tab, 104, 51, 11)
}

test "a tab that another has overtaken says so, keeps off its work, and offers a reload" {
  set_time_limit(240s)
  first = after_a_failed_save()
  first.set_storage_full(false)
  second = open_game()
  pass_cave_12(second)
  dismiss(first, overtaken)
  for tab in [first, second] { tab.click("Logbook") }
  remove(first, 1)
  expect first.is_visible(overtaken) and directions(second) == ["8", "53", "62", "88", "100"]
  first.click("Reload")
  first.click("Logbook")
  expect directions(first) == ["8", "53", "62", "88", "100"]
  expect first.has_text(css(".standing"), "Your next route has 4 bends.")
  remove(first, 1)
  for tab in [first, second] {
    expect save_notices(tab) == [] and directions(tab) == ["53", "62", "88", "100"]
    expect_standing(tab, 4, 74)
  }
}

type Change = removal | erasing | practice_answer | trip

// Each of these starts and ends at the first screen, and really changes the logbook. `check` runs
// just after the change.
fn make_change(tab: BrowserTab, wanted: Change, check: fn()) {
  tab.click("Logbook")
  has_trips = not tab.is_visible("No trips yet.")
  if has_trips and wanted is :removal | :erasing {
    if wanted == :removal {
      for button in [css("tbody tr:first-child button"), "Remove"] { tab.click(button) }
    } else {
      erase(tab)
    }

    check()
    tab.click("Close")
    return
  }

  tab.click("Close")
  tab.click(if wanted == :trip { "Climb down" } else { "Practice" })
  ride_to_halt(tab)
  if wanted == :trip { finish(tab, 0, -90, 1) } else { point(tab, 0, -90, 1) }
  check()
  if wanted == :trip { tab.click("Practice this cave") }
  tab.click("Leave practice")
}

// Another tab logs a trip.
fn save_elsewhere(tab: BrowserTab, cave: Int, is_heard: Bool) {
  var theirs = json.decode<Logbook>(stored_logbook(tab) else panic("no logbook"))
  theirs.add_trip(json.decode<Outcome>(saved_trip(cave, 50, 10, 18, 70)))
  store_logbook(tab, json.encode(theirs), is_heard: is_heard)
}

type Step = change | fill_up | make_room | heard_save | missed_save | save_while_asleep | reload

const steps: List<Step> = [:change, :change, :change, :change, :fill_up] + Step.all

// Takes drawn steps, and after each compares the notices and storage with what's right.
fn try_session(seed: Int, count: Int, changes: [Change]) {
  tab = open_game()
  tab.resize(640, 480)
  trips = List.filled_by(20, i => saved_trip(100 + i, 50, 10, 18, 70))
  store_logbook(tab, saved_logbook(2, trips: trips))

  var rng = random.new(seed), is_full = false, has_unsaved = false, is_behind = false
  var told: Text? = none, showing = List<Text>()
  for now in 0..count {
    step = steps[rng.below(steps.size)]
    match step {
      :fill_up | :make_room => is_full = step == :fill_up
      :reload => {
        tab.visit("/?cave={300 + now}")
        (has_unsaved, is_behind, told, showing) = (false, false, none, [])
      }
      :heard_save | :missed_save | :save_while_asleep => {
        if step == :save_while_asleep { tab.hide() }
        save_elsewhere(tab, 200 + now, step == :heard_save)
        if step == :save_while_asleep { tab.show() }
        is_behind = has_unsaved
        if is_behind and step != :missed_save and told != overtaken {
          (told, showing) = (overtaken, [overtaken])
        }
      }
      :change => {
        before = stored_logbook(tab)
        has_unsaved = is_full or is_behind
        told = if is_behind { overtaken } else if is_full { not_saved } else { none }
        showing = if told is some(notice) { [notice] } else { [] }
        tab.set_storage_full(is_full)
        make_change(tab, changes[rng.below(changes.size)], () => {
          expect (stored_logbook(tab) == before) == has_unsaved
          expect save_notices(tab) == showing
        })

        tab.set_storage_full(false)
      }
    }

    expect save_notices(tab) == showing
    if showing is [notice] and rng.below(3) > 0 {
      dismiss(tab, notice)
      showing = []
    }
  }
}

test "whatever storage and other tabs do, each change is either saved or said not to be" {
  set_time_limit(300s)
  try_session(each(0..3), 18, Change.all)
}

// Removals need no ride, so many more can be tried.
test "the notice is right all through long sessions of removals" {
  set_time_limit(300s)
  try_session(each(3..9), 36, [:removal])
}

test "starting over doesn't erase what another tab has saved since a save failed" {
  tab = open_game()
  store_logbook(tab, four_trips)
  tab.set_storage_full(true)
  make_change(tab, :removal, () => dismiss(tab, not_saved))
  tab.set_storage_full(false)
  save_elsewhere(tab, 12, each(true, false))
  theirs = stored_logbook(tab)
  make_change(tab, :erasing, () => dismiss(tab, overtaken))
  expect stored_logbook(tab) == theirs
}
