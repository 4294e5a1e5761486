// Steps that play the game. They're in cave 7 unless a test names another, since its answers were
// worked out by hand from its stations:
// - With 2 bends, the cellar is 98.2° left, 18.6° up and 17.9 m away.
// - With 3 bends, it's first 98.6° left, 16.1° up and 15.3 m away, and then 91.49° right, 12.1° up
//   and 20.8 m away.
// - With 7 bends, it's 61.8° left, 12.4° up and 28.7 m away, then 132.51° left, 8.3° up and 43.4 m
//   away, and last 61.6° right, 14.55° up and 33.2 m away.
// Several tests also pass cave 8, whose cellar at 2 bends is 88° right, 24° up and 18 m away.
import test_tabs { BrowserTab, becomes_true, css, open_blank_tab }
import ./logbook_text { saved_logbook }

// Chance is the same on every run. This is the first number that a tab from `open_game` draws for
// a new cave.
pub const first_draw = 600600

// The tab hears this as another tab's save, unless it's told not to.
pub fn store_logbook(tab: BrowserTab, text: Str?, is_heard: Bool = true) {
  tab.store(:local, "progress", text, is_heard: is_heard)
}

pub fn stored_logbook(tab: BrowserTab) -> Text? { tab.stored(:local, "progress") }

pub fn open_game(bends: Int = 2, cave: Int = 7) -> BrowserTab {
  open_address("/?cave={cave}", bends: bends)
}

pub fn open_address(address: Str, bends: Int = 2) -> BrowserTab {
  tab = open_blank_tab()
  if bends > 2 { store_logbook(tab, saved_logbook(bends)) }

  // A small window and few frames keep a whole trip quick.
  tab.resize(900, 600)
  tab.visit(address)
  tab.set_frame_rate(4)
  tab
}

pub fn ride_to_halt(tab: BrowserTab) {
  expect becomes_true(60s, () => tab.is_visible(css(".aiming")))
}

pub fn open_at_halt(bends: Int = 2, cave: Int = 7) -> BrowserTab {
  tab = open_game(bends: bends, cave: cave)
  tab.click("Climb down")
  ride_to_halt(tab)
  tab
}

pub fn climb_into(tab: BrowserTab, cave: Int) {
  tab.visit("/?cave={cave}")
  tab.click("Climb down")
  ride_to_halt(tab)
}

pub fn set_guess(tab: BrowserTab, turn: Int, tilt: Int, meters: Int) {
  tab.type("Turn", "{turn}")
  tab.type("Tilt", "{tilt}")
  tab.type("Distance", "{meters}")
}

pub fn point(tab: BrowserTab, turn: Int, tilt: Int, meters: Int) {
  set_guess(tab, turn, tilt, meters)
  tab.click("Point")
}

// Makes the last guess, and waits for the results.
pub fn finish(tab: BrowserTab, turn: Int, tilt: Int, meters: Int) {
  point(tab, turn, tilt, meters)
  expect becomes_true(5s, () => tab.is_visible(css(".results")))
}

// Plays a whole trip, with a turn, a tilt and a distance for each halt.
pub fn play(bends: Int, guesses: [(Int, Int, Int)]) -> BrowserTab {
  tab = open_game(bends: bends)
  saved = stored_logbook(tab)
  tab.click("Climb down")
  for i, (turn, tilt, meters) in guesses {
    ride_to_halt(tab)
    expect whereabouts(tab).starts_with("{bends} bends · halt {i + 1} of {guesses.size}")
    expect not tab.is_visible(css(".results")) and stored_logbook(tab) == saved
    point(tab, turn, tilt, meters)
  }

  expect becomes_true(5s, () => tab.is_visible(css(".results")))
  tab
}

pub fn practice_to_halt(bends: Int = 2, cave: Int = 7) -> BrowserTab {
  tab = open_game(bends: bends, cave: cave)
  tab.click("Practice")
  ride_to_halt(tab)
  tab
}

pub fn ride_on(tab: BrowserTab) {
  tab.click("Ride on")
  ride_to_halt(tab)
}

// Practices from the first halt to the results, and returns the meters crawled at each halt.
pub fn practice_to_end(tab: BrowserTab, guesses: [(Int, Int, Int)]) -> List<Int> {
  var crawled = List<Int>()
  for i, (turn, tilt, meters) in guesses {
    if i > 0 { ride_on(tab) }
    [kind, _, halt, distance] = whereabouts(tab).split_text(" · ").list() else panic("no halt")
    expect kind == "Practice" and halt == "halt {i + 1} of {guesses.size}"
    crawled.push(distance.cut(' ').0.to_int() else panic("no distance"))
    point(tab, turn, tilt, meters)
  }

  expect becomes_true(5s, () => tab.is_visible(css(".results")))
  crawled
}

pub fn scores(tab: BrowserTab) -> List<Text> { tab.texts(css(".scores > div")) }

// What the first screen says about a seen cave or an unreadable logbook.
pub fn cellar_notices(tab: BrowserTab) -> Text {
  tab.texts(css(".welcome p.alert, .welcome .alert p")).join(" ")
}

pub fn whereabouts(tab: BrowserTab) -> Text { tab.texts(css(".whereabouts")).join("") }
