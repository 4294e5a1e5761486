// Every screen can be read and worked on a phone, or at 400% zoom.
import test_tabs { BoundingBox, BrowserTab, becomes_true, css, open_blank_tab, wait }
import ./helpers/logbook_steps { open_logbook }
import ./helpers/logbook_text { cut_off_logbook, missed_cave_7, saved_logbook, saved_miss }
import ./helpers/playing {
  finish, open_at_halt, open_game, practice_to_halt, ride_on, ride_to_halt, store_logbook,
  whereabouts,
}

with test_tabs

const small_windows = [(360, 640), (667, 375), (640, 260), (320, 256), (568, 232)]

fn is_on_screen(tab: BrowserTab, target: Str) -> Bool {
  (box, screen) = (tab.bounding_box(target), tab.bounding_box(css(".game")))
  0.0 <= box.x <= screen.width - box.width and 0.0 <= box.y <= screen.height - box.height
}

fn in_each_small_window(tab: BrowserTab, check: fn()) {
  for (width, height) in small_windows {
    tab.resize(width, height)
    wait(1s)
    check()
  }
}

// Each is on the screen, and none lies over another.
fn expect_apart(tab: BrowserTab, targets: [Text]) {
  boxes = targets.map(target => tab.bounding_box(target))
  for i, target in targets {
    expect is_on_screen(tab, target) and not boxes[..i].any(box => box.overlaps(boxes[i]))
  }
}

// The keys scroll a panel from its first words to its last, and none are cut off at the side.
fn expect_readable(tab: BrowserTab, panel: Str, first: Str, last: Str) {
  expect not tab.overflows_horizontally(panel)
  for (key, words) in [("end", last), ("home", first)] {
    tab.press(key)
    expect becomes_true(3s, () => {
      (box, frame) = (tab.bounding_box(words), tab.bounding_box(panel))
      frame.y - 1.0 <= box.y <= frame.y + frame.height - box.height + 1.0
    })
  }
}

test "the controls fit on a phone, held either way" {
  set_time_limit(120s)
  (width, height) = each((360, 640), (667, 375))
  tab = open_game()
  tab.resize(width, height)
  expect is_on_screen(tab, "Climb down")
  tab.click("Climb down")
  ride_to_halt(tab)
  expect is_on_screen(tab, "Point") and not tab.overflows_horizontally(css(".aiming"))
  finish(tab, -98, 19, 18)
  wait(2s)
  expect is_on_screen(tab, "Go deeper") and is_on_screen(tab, "Ride it again")
}

test "the game can be started on a small phone that's on its side" {
  set_time_limit(120s)
  tab = open_game()
  tab.resize(640, 260)
  expect is_on_screen(tab, "Climb down")
}

test "every control can be reached in a tiny window, as at 400% zoom" {
  set_time_limit(120s)
  (width, height) = each((320, 256), (568, 232))
  tab = open_game()
  tab.resize(width, height)
  tab.scroll_by(css(".welcome h1"), 0.0, 1000.0)
  wait(1s)
  expect is_on_screen(tab, "Climb down") and is_on_screen(tab, "Logbook")
  tab.click("Climb down")
  expect is_on_screen(tab, "Pause")
  ride_to_halt(tab)
  for control in ["Turn", "Tilt", "Distance", "Point"] { expect is_on_screen(tab, control) }
  finish(tab, -98, 19, 18)
  wait(2s)
  for control in ["Logbook", "Go deeper", "Ride it again"] { expect is_on_screen(tab, control) }
  tab.click("Ride it again")
  expect is_on_screen(tab, "Results")
}

test "each notice on the first screen can be read in a small window, with the controls" {
  set_time_limit(120s)
  (width, height) = small_windows[each(0..small_windows.size)]
  tab = open_blank_tab()
  tab.resize(width, height)
  store_logbook(tab, each(missed_cave_7, cut_off_logbook))
  tab.visit("/?cave=7")
  notice = css(".welcome .alert")
  expect is_on_screen(tab, notice) and not tab.overflows_horizontally(notice)
  expect is_on_screen(tab, "Climb down") and is_on_screen(tab, "Logbook")
  (box, button) = (tab.bounding_box(notice), tab.bounding_box("Logbook"))
  expect box.y >= button.y + button.height or box.x + box.width <= button.x
}

test "the results of a trip that didn't count can be read in a tiny window" {
  set_time_limit(120s)
  (width, height) = each((320, 256), (568, 232))
  tab = open_at_halt()
  tab.resize(width, height)
  store_logbook(tab, missed_cave_7)
  finish(tab, -98, 19, 18)
  wait(2s)
  for control in ["Logbook", "Try a new cave", "Ride it again"] {
    expect is_on_screen(tab, control)
  }

  (why, report) = (tab.bounding_box(css(".uncounted")), tab.bounding_box(css(".report")))
  expect report.y <= why.y <= report.y + report.height - why.height
  expect not tab.overflows_horizontally(css(".uncounted"))
}

test "practice can be chosen by keyboard in a small window" {
  set_time_limit(120s)
  tab = open_game(bends: 12)
  in_each_small_window(tab, () => {
    tab.focus("Climb down")
    for control in ["Length of practice", "Practice"] {
      tab.press("tab")
      expect tab.is_focused(control) and is_on_screen(tab, control)
    }

    expect not tab.overflows_horizontally(css(".welcome"))
  })

  tab.press("enter")
  expect whereabouts(tab).starts_with("Practice · 12 bends")
}

test "with 12 halts, all of practice can be read and reached in a small window" {
  set_time_limit(240s)
  tab = practice_to_halt(bends: 12)
  for _ in 0..10 {
    tab.click("Point")
    ride_on(tab)
  }

  bar: List<Text> = [css(".whereabouts"), "Leave practice"]
  in_each_small_window(tab, () => {
    expect_apart(tab, bar + [css(".aiming")])
    expect_apart(tab, ["Turn", "Tilt", "Distance", "Point"])
  })

  tab.click("Point")
  in_each_small_window(tab, () => {
    expect_apart(tab, bar + [css(".reading"), "Ride on"])
    expect_readable(tab, css(".reading"), css(".dial"), css(".bends"))

    // The cellar is in the middle of the canvas.
    view = tab.bounding_box(css("canvas"))
    cellar = BoundingBox {
      x: view.x + view.width / 2.0 - 10.0,
      y: view.y + view.height / 2.0 - 20.0,
      width: 20.0,
      height: 25.0,
    }

    expect (bar + [css(".answer")]).all(target => not tab.bounding_box(target).overlaps(cellar))
  })

  tab.click("Ride on")
  tab.click("Pause")
  in_each_small_window(tab, () => expect_apart(tab, bar + ["Resume"]))
  tab.click("Resume")
  ride_to_halt(tab)
  finish(tab, 0, 0, 10)
  in_each_small_window(tab, () => {
    expect_apart(tab, bar + ["Logbook", css(".results")])
    tab.focus(css(".results h2"))
    expect_readable(tab, css(".results"), css(".results h2"), "Take an ordinary trip")
    expect_each_choice_in_reach(tab)
  })

  tab.click("Ride it again")
  in_each_small_window(tab, () => expect_apart(tab, bar + ["Pause", css(".replay")]))
}

fn expect_each_choice_in_reach(tab: BrowserTab) {
  chosen = css("[role=tab][aria-selected=true]")
  tab.press_in(chosen, "home")
  for halt in 1..=12 {
    expect tab.texts(chosen)[0].starts_with("Halt {halt} ") and is_on_screen(tab, chosen)
    expect not tab.overflows_horizontally(chosen)
    tab.press("down")
  }

  tab.press("tab")
  for control in ["Practice a new cave", "Ride it again", "Take an ordinary trip"] {
    tab.press("tab")
    expect tab.is_focused(control) and is_on_screen(tab, control)
  }
}

test "an ordinary trip's offer of practice can be reached in a small window" {
  set_time_limit(120s)
  tab = open_at_halt()
  finish(tab, 180, 0, 10)
  in_each_small_window(tab, () => {
    tab.press_in(css(".results h2"), "tab")
    expect tab.is_focused("Practice this cave") and is_on_screen(tab, "Practice this cave")
  })
}

test "an ordinary trip's top bar keeps off its controls and its map in a small window" {
  set_time_limit(240s)
  tab = open_at_halt(bends: 12)
  in_each_small_window(tab, () => expect_apart(tab, [css(".whereabouts"), css(".aiming")]))
  for _ in 0..2 {
    tab.click("Point")
    ride_to_halt(tab)
  }

  tab.resize(320, 256)
  finish(tab, 0, 0, 10)
  for (width, height) in [(320, 256), (568, 232), (640, 260), (667, 375)] {
    tab.resize(width, height)
    wait(2s)
    expect_apart(tab, [css(".whereabouts"), "Logbook", css("canvas"), css(".results")])
    expect not tab.overflows_horizontally(css(".results"))
  }
}

test "a trip can be removed by keyboard in a small window" {
  set_time_limit(120s)
  tab = open_logbook(saved: saved_logbook(2, trips: List.filled(6, saved_miss(7))))
  in_each_small_window(tab, () => {
    trips = tab.count(css("tbody tr"))
    tab.press_in("Remove trip 2", "tab")
    expect tab.is_focused("Remove trip 1") and is_on_screen(tab, "Remove trip 1")
    expect not tab.overflows_horizontally(css(".logbook"))
    tab.press("enter")
    wait(1s)
    expect_apart(tab, [
      css("[role=alertdialog] h2"),
      css("[role=alertdialog] p"),
      "Cancel",
      "Remove",
    ])
    for key in ["tab", "enter"] { tab.press(key) }
    expect tab.count(css("tbody tr")) == trips - 1
    expect tab.name_of(css(".logbook :focus")) == "Past trips"
  })
}
