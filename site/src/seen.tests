// Which trips count, and what the player is told about those that don't.
import test_tabs { BrowserTab, css }
import ./helpers/logbook_steps { expect_logbook, remove, start_over }
import ./helpers/logbook_text { missed_cave_7, old_logbook, saved_logbook, saved_miss, saved_trip }
import ./helpers/playing {
  cellar_notices, finish, first_draw, open_at_halt, open_game, point, practice_to_end,
  practice_to_halt, ride_on, ride_to_halt, scores, store_logbook, stored_logbook, whereabouts,
}

with test_tabs

fn miss(tab: BrowserTab) { finish(tab, 180, 0, 10) }

fn answer(tab: BrowserTab) { finish(tab, -98, 19, 18) }

const missed_first_draw = saved_logbook(2, trips: [saved_miss(first_draw)])

const seen_notice =
  "You’ve already seen this cave, perhaps at another length, so the trip won’t count."

// Checks that the first screen gives a notice just if the cave has been seen, and then sets out.
fn climb_to_halt(tab: BrowserTab, is_seen: Bool = false) {
  expect cellar_notices(tab) == (if is_seen { seen_notice } else { "" })
  tab.click("Climb down")
  ride_to_halt(tab)
}

fn expect_uncounted(tab: BrowserTab, bends: Int) {
  expect tab.texts(css(".next-route")) == [
    "This trip didn’t count, because you’d already seen this cave, perhaps at another length. The next route has {bends} bends.",
  ]

  expect tab.texts(css(".results footer button")) == ["Try a new cave", "Ride it again"]
}

test "a cave whose answer was shown is scored and revealed again, but doesn't count" {
  set_time_limit(120s)
  tab = open_at_halt()
  miss(tab)
  expect tab.is_visible("Halt 1 82°")
  expect tab.texts(css(".scores > div")) == ["Direction 8 / 100", "Distance 55 / 100"]
  saved = stored_logbook(tab)
  tab.reload()
  climb_to_halt(tab, is_seen: true)
  answer(tab)
  expect tab.texts(css(".scores > div")) == ["Direction 100 / 100", "Distance 100 / 100"]
  expect tab.has_text(css(".findings"), "The cellar was 98° left and 19° up.")
  expect_uncounted(tab, 2)
  tab.click("Ride it again")
  tab.click("Results")
  expect_uncounted(tab, 2)
  expect stored_logbook(tab) == saved
}

test "after a trip that didn't count, another cave does" {
  set_time_limit(120s)
  tab = open_at_halt()
  miss(tab)
  tab.reload()
  climb_to_halt(tab, is_seen: true)
  answer(tab)
  tab.visit("/?cave=8")
  climb_to_halt(tab)
  finish(tab, 88, 24, 18)
  expect tab.texts(css(".scores > div")) == ["Direction 100 / 100", "Distance 100 / 100"]
  expect_logbook(tab, 3, ["Passed", "Missed"])
}

test "the same number with more bends doesn't count" {
  set_time_limit(120s)
  tab = open_at_halt()
  answer(tab)
  tab.reload()
  climb_to_halt(tab, is_seen: true)
  point(tab, -99, 16, 15)
  ride_to_halt(tab)
  finish(tab, 91, 12, 21)
  expect_uncounted(tab, 3)
  expect_logbook(tab, 3, ["Passed"])
}

test "a trip doesn't count if another tab showed the answer on the way" {
  set_time_limit(120s)
  (first, second) = (open_at_halt(), open_at_halt())
  has_passed = each(false, true)
  if has_passed { answer(first) } else { miss(first) }
  answer(second)
  (bends, verdict) = if has_passed { (3, "Passed") } else { (2, "Missed") }
  expect_uncounted(second, bends)
  expect_logbook(second, bends, [verdict])
  expect not first.has_text(css(".next-route"), "didn’t count")

  // What was settled at the last guess stays settled.
  start_over(first)
  expect_uncounted(second, 2)
}

test "a trip that was left before its last guess doesn't make its cave seen" {
  set_time_limit(120s)
  tab = open_at_halt()
  tab.reload()
  climb_to_halt(tab)
  answer(tab)
  expect_logbook(tab, 3, ["Passed"])
}

test "an old logbook keeps its trips, which make no cave seen" {
  tab = open_game()
  store_logbook(tab, old_logbook)
  tab.reload()
  climb_to_halt(tab)
  answer(tab)
  expect_logbook(tab, 3, ["Passed", "Missed"])
}

test "a trip doesn't count if its tab slept while another showed the answer" {
  tab = open_at_halt()
  store_logbook(tab, missed_cave_7, is_heard: false)
  answer(tab)
  expect_uncounted(tab, 2)
  expect stored_logbook(tab) == missed_cave_7
}

test "starting over forgets which caves were seen" {
  set_time_limit(120s)
  tab = open_at_halt()
  miss(tab)
  start_over(tab)
  tab.reload()
  climb_to_halt(tab)
  answer(tab)
  expect_logbook(tab, 3, ["Passed"])
}

test "a trip through a seen cave counts if another tab started over on the way" {
  set_time_limit(120s)
  first = open_at_halt()
  miss(first)
  second = open_at_halt()
  start_over(first)
  answer(second)
  expect second.is_visible("Go deeper")
  expect_logbook(second, 3, ["Passed"])
}

test "a waiting first screen follows what other tabs do" {
  set_time_limit(120s)
  (waiting, other) = (open_game(), open_at_halt())
  miss(other)
  expect cellar_notices(waiting) == seen_notice

  // Climbing down would now dig cave 7 with 3 bends.
  finish(open_at_halt(cave: 8), 88, 24, 18)
  expect cellar_notices(waiting) == seen_notice and waiting.is_visible("This route has 3 bends.")
  start_over(other)
  expect cellar_notices(waiting) == "" and waiting.is_visible("This route has 2 bends.")
}

test "a first screen that slept while its cave was seen says so when it wakes" {
  tab = open_game()
  tab.hide()
  store_logbook(tab, missed_cave_7, is_heard: false)
  tab.show()
  expect cellar_notices(tab) == seen_notice
}

test "a new cave is new, even if the number that's drawn has been seen" {
  set_time_limit(120s)
  tab = open_at_halt()
  store_logbook(tab, missed_first_draw)
  miss(tab)
  tab.click("Try a new cave")
  ride_to_halt(tab)
  miss(tab)
  expect stored_logbook(tab)?.contains("\"seed\":{first_draw + 1}") == true
}

test "one answer in practice makes its cave seen, even after a reload" {
  set_time_limit(120s)
  tab = practice_to_halt()
  point(tab, 180, 0, 10)
  tab.reload()
  climb_to_halt(tab, is_seen: true)
  expect whereabouts(tab) == "2 bends · halt 1 of 1 · 36 m crawled"
  answer(tab)
  expect scores(tab) == ["Direction 100 / 100", "Distance 100 / 100"]
  expect_uncounted(tab, 2)
  expect_logbook(tab, 2, [])
}

test "practice that's left before its first guess makes nothing seen" {
  set_time_limit(120s)
  tab = practice_to_halt()
  tab.click("Leave practice")
  expect cellar_notices(tab) == "" and tab.is_visible("Climb down")
  tab.visit("/?cave=7")
  climb_to_halt(tab)
  answer(tab)
  expect_logbook(tab, 3, ["Passed"])
}

test "a trip doesn't count if another tab practiced its cave on the way, until starting over" {
  set_time_limit(120s)
  (first, second) = (open_at_halt(), practice_to_halt())
  point(second, 180, 0, 10)
  answer(first)
  expect_uncounted(first, 2)
  start_over(first)
  first.visit("/?cave=7")
  climb_to_halt(first)
  answer(first)
  expect_logbook(first, 3, ["Passed"])
}

test "finished practice at one length leaves its number an ordinary trip that doesn't count" {
  set_time_limit(120s)
  tab = open_game(bends: 3)
  tab.type("Length of practice", "2 bends")
  tab.click("Practice")
  ride_to_halt(tab)
  _ = practice_to_end(tab, [(-138, 17, 15), (-98, 19, 18)])
  tab.visit("/?cave=7")
  climb_to_halt(tab, is_seen: true)
  expect whereabouts(tab) == "3 bends · halt 1 of 2 · 34 m crawled"
  point(tab, -99, 16, 15)
  expect tab.count(css(".answer, .finding")) == 0
  ride_to_halt(tab)
  finish(tab, 91, 12, 21)
  expect_uncounted(tab, 3)
  expect_logbook(tab, 3, [])
}

test "each later answer makes the cave seen again, if the first was forgotten or couldn't be saved" {
  set_time_limit(120s)
  tab = practice_to_halt()
  is_full = each(false, true)
  tab.set_storage_full(is_full)
  point(tab, 180, 0, 10)
  if is_full { tab.set_storage_full(false) } else { start_over(open_game()) }
  ride_on(tab)
  miss(tab)
  tab.reload()
  expect cellar_notices(tab) == seen_notice
}

test "practice keeps a trip that another tab saved while it slept" {
  tab = practice_to_halt(cave: 8)
  store_logbook(tab, missed_cave_7, is_heard: false)
  point(tab, 180, 0, 10)
  tab.reload()
  expect cellar_notices(tab) == seen_notice
  expect_logbook(tab, 2, ["Missed"])
}

test "a number that was practiced at one length doesn't count at another" {
  set_time_limit(120s)
  tab = open_game(bends: 4, cave: 11)
  tab.type("Length of practice", "3 bends")
  tab.click("Practice")
  ride_to_halt(tab)
  point(tab, 0, 0, 10)
  ride_on(tab)
  point(tab, 0, 0, 10)
  expect tab.has_text(css(".answer"), "The cellar was 93° right and 39° up.")
  tab.reload()
  climb_to_halt(tab, is_seen: true)
  point(tab, 93, 39, 8)
  ride_to_halt(tab)
  finish(tab, -128, 15, 23)
  expect scores(tab) == ["Direction 100 / 100", "Distance 100 / 100"]
  expect_uncounted(tab, 4)
  expect_logbook(tab, 4, [])
  start_over(tab)
  tab.reload()
  expect cellar_notices(tab) == ""
}

test "a number that was passed is seen at the next length, and the first screen offers a new cave" {
  set_time_limit(120s)
  tab = open_at_halt()
  answer(tab)
  tab.reload()
  expect cellar_notices(tab) == seen_notice and tab.is_visible("This route has 3 bends.")
  tab.press_in("Try a new cave", "enter")
  expect tab.is_focused("Climb down")
  climb_to_halt(tab)
  point(tab, 0, -90, 10)
  ride_to_halt(tab)
  finish(tab, 0, -90, 10)
  expect_logbook(tab, 3, ["Missed", "Passed"])
}

test "a logbook that has two trips with one number keeps both, and its length" {
  tab = open_game()
  trips = [2, 3].map(bends => saved_trip(7, 0, 18, 18, 100, bends: bends))
  store_logbook(tab, saved_logbook(4, trips: trips))
  tab.reload()
  expect cellar_notices(tab) == seen_notice
  expect_logbook(tab, 4, ["Passed", "Passed"])

  // The number stays seen when one of them goes, and when both have.
  for _ in 0..2 {
    tab.click("Logbook")
    remove(tab, 1)
    tab.reload()
    expect cellar_notices(tab) == seen_notice
  }
}

test "a tab that can't save doesn't count a cave that another tab has shown" {
  set_time_limit(120s)
  tab = practice_to_halt(cave: 8)
  tab.set_storage_full(true)
  point(tab, 180, 0, 10)
  tab.set_storage_full(false)
  tab.click("Leave practice")
  is_heard = each(true, false)
  if is_heard { store_logbook(tab, missed_first_draw) }
  climb_to_halt(tab, is_seen: is_heard)
  store_logbook(tab, missed_first_draw, is_heard: false)
  miss(tab)
  expect_uncounted(tab, 2)
  expect_logbook(tab, 2, [])
}

test "a tab that can't save passes over a number that another tab has shown" {
  set_time_limit(120s)
  tab = practice_to_halt(cave: 8)
  tab.set_storage_full(true)
  point(tab, 180, 0, 10)
  tab.set_storage_full(false)
  store_logbook(tab, missed_first_draw, is_heard: each(true, false))
  tab.click("Leave practice")
  climb_to_halt(tab)

  // Only the next number up has its cellar here.
  finish(tab, 124, 17, 22)
  expect scores(tab) == ["Direction 100 / 100", "Distance 100 / 100"]
  expect tab.is_visible("Go deeper") and tab.is_visible("Reload")
  expect stored_logbook(tab) == missed_first_draw
}
