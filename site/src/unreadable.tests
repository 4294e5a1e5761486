// What the player is told about a saved logbook that can't be read.
import test_tabs
import ./helpers/logbook_text { cut_off_logbook, missed_cave_7 }
import ./helpers/playing {
  cellar_notices, finish, open_at_halt, open_game, point, ride_to_halt, store_logbook,
  stored_logbook,
}

with test_tabs

const notice = "Your saved logbook couldn’t be read, so the game is starting again at 2 bends."

test "the first screen says that the logbook couldn't be read, until a new one is saved" {
  set_time_limit(120s)
  tab = open_game()
  store_logbook(tab, cut_off_logbook)
  for _ in 0..2 {
    tab.reload()
    expect cellar_notices(tab) == notice and tab.is_visible("This route has 2 bends.")
  }

  tab.click("Climb down")
  ride_to_halt(tab)
  expect stored_logbook(tab) == cut_off_logbook
  finish(tab, -98, 19, 18)
  tab.visit("/?cave=8")
  expect cellar_notices(tab) == "" and tab.is_visible("This route has 3 bends.")
  expect tab.stored(:local, "progress.unread") == cut_off_logbook
}

test "the notice stays while no new logbook can be saved" {
  set_time_limit(120s)
  tab = open_at_halt()
  store_logbook(tab, cut_off_logbook)
  tab.set_storage_full(true)
  finish(tab, -98, 19, 18)
  tab.reload()
  expect cellar_notices(tab) == notice and stored_logbook(tab) == cut_off_logbook
}

test "an answer in practice starts a new logbook too, and keeps the text that couldn't be read" {
  tab = open_game()
  store_logbook(tab, cut_off_logbook)
  tab.click("Practice")
  ride_to_halt(tab)
  point(tab, 180, 0, 10)
  tab.reload()
  expect cellar_notices(tab).starts_with("You’ve already seen this cave,")
  expect tab.stored(:local, "progress.unread") == cut_off_logbook
}

fn open_with(saved: Str?) -> test_tabs.BrowserTab {
  tab = test_tabs.open_blank_tab()
  store_logbook(tab, saved)
  tab.visit("/")
  tab
}

const at_nine_bends = missed_cave_7.replace(`"bends":2,"log"`, `"bends":9,"log"`)

test "however a logbook is damaged, the player is told that they've lost their length" {
  set_time_limit(120s)
  var damaged: List<Text> = ["null", "[]", `{}`, at_nine_bends + "x"]
  for size in 0..at_nine_bends.size by 19 { damaged.push(at_nine_bends.first_bytes(size)) }
  for field in ["bends", "log", "seed", "marks", "degrees_off", "true_meters", "percent"] {
    damaged.push(at_nine_bends.replace("\"{field}\":", "\"{field}\":-1,\"was\":"))
  }

  tab = open_with(damaged[each(0..damaged.size)])
  expect cellar_notices(tab) == notice and tab.is_visible("This route has 2 bends.")
}

test "a newcomer gets no notice" {
  tab = open_with(none)
  expect cellar_notices(tab) == "" and tab.is_visible("This route has 2 bends.")
}

test "a logbook that reads gets no notice, whichever version of the page saved it" {
  tab = open_with(at_nine_bends.replace(`"seed":7,`, each("", `"seed":7,`, `"seed":7,"newer":1,`)))
  expect cellar_notices(tab) == "" and tab.is_visible("This route has 9 bends.")
}
