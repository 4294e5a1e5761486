// What practice says at its end, and what it offers next.
import test_tabs { BrowserTab, css }
import ./helpers/logbook_steps { expect_logbook }
import ./helpers/logbook_text { saved_logbook }
import ./helpers/playing {
  finish, first_draw, open_at_halt, open_game, play, point, practice_to_end, practice_to_halt,
  ride_to_halt, scores, store_logbook, stored_logbook, whereabouts,
}

with test_tabs

fn listed(tab: BrowserTab) -> List<Text> { tab.texts(css("[role=tab]")) }

fn chosen(tab: BrowserTab) -> List<Text> { tab.texts(css("[role=tab][aria-selected=true]")) }

test "exact practice scores 100, and leaves the logbook and the length alone" {
  set_time_limit(120s)
  tab = practice_to_halt(bends: 4)
  exact = [(64, 26, 10), (144, 27, 13), (-154, 21, 22), (106, 18, 31)]
  expect practice_to_end(tab, exact) == [25, 33, 43, 60]
  expect whereabouts(tab) == "Practice · 4 bends · 60 m crawled"
  expect scores(tab) == ["Direction 100 / 100", "Distance 100 / 100"]
  expect tab.is_visible("Every arrow was exact.") and tab.is_visible("With turns at 100%")
  expect listed(tab) == [
    "Halt 1 0° off Bend 1 was 160° right.",
    "Halt 2 0° off Bend 2 was 43° left.",
    "Halt 3 0° off Bend 3 was 67° left.",
    "Halt 4 0° off Bend 4 was 120° right.",
  ]

  expect_logbook(tab, 4, [])
}

test "the results open at the widest miss, find the habit, and don't speak of passing" {
  set_time_limit(120s)
  tab = practice_to_halt(bends: 7)
  guesses = [-161, 158, -108, -150, -145, -88, 17].map(turn => (turn, 15, 20))
  expect practice_to_end(tab, guesses) == [22, 30, 48, 61, 70, 81, 96]
  expect tab.texts(css(".miss")) == [11, 18, 45, 24, 14, 24, 43].map(miss => "{miss}° off")
  expect scores(tab) == ["Direction 71 / 100", "Distance 63 / 100"]
  expect chosen(tab) == ["Halt 3 45° off Bend 3 was 174° left."]
  expect tab.is_visible("Your widest miss was 45°, at halt 3.")
  expect tab.texts(css(".finding strong"))
    == ["Your arrow was 45° off.", "Your distance was 9 m short."]
  expect tab.texts(css(".habit strong")) == ["You underestimated the turns."]
  expect tab.is_visible("With turns at 70%")
  expect not tab.screen().lower_ascii().contains("pass") and not tab.screen().contains("30°")
  expect tab.count(css(".success, .danger, .next-route")) == 0
}

test "a halt that follows a skipped one is listed with both bends" {
  set_time_limit(120s)
  tab = practice_to_halt(bends: 4, cave: 143)
  expect practice_to_end(tab, [(81, 48, 14), (0, 0, 10), (131, 44, 12)]) == [34, 42, 60]
  tab.press_in(css("[role=tab][aria-selected=true]"), "down")
  expect chosen(tab) == ["Halt 3 0° off Bend 3 was 61° right. Bend 4 was 52° right."]
  expect tab.texts(css(".finding")) == [
    "Your arrow was 0° off. You pointed 131° right and 44° up. The cellar was 131° right and 44° up.",
    "Your distance was exact. You guessed 12 m. It was 12 m.",
  ]
}

test "a trip's results offer practice in its cave, where a tie opens at the earlier halt" {
  set_time_limit(120s)
  tab = open_at_halt()
  finish(tab, 180, 0, 10)
  expect_logbook(tab, 2, ["Missed"])
  saved = stored_logbook(tab)
  tab.click("Practice this cave")
  ride_to_halt(tab)
  _ = practice_to_end(tab, [(-138, 37, 15), (-98, 39, 18)])
  expect tab.texts(css(".miss")) == ["20° off", "20° off"]
  expect scores(tab) == ["Direction 77 / 100", "Distance 100 / 100"]
  expect chosen(tab) == ["Halt 1 20° off Bend 1 was 70° left."]
  expect_logbook(tab, 2, ["Missed"])
  expect stored_logbook(tab) == saved
}

test "the cave just traveled is practiced at its own length, and only while that's earned" {
  set_time_limit(120s)
  tab = play(3, [(-99, 16, 15), (91, 12, 21)])
  if each(false, true) {
    store_logbook(tab, saved_logbook(2))
    expect not tab.is_visible("Practice this cave")
  } else {
    tab.click("Practice this cave")
    expect whereabouts(tab).starts_with("Practice · 3 bends")
  }
}

fn practice_two_of_five_bends() -> BrowserTab {
  tab = open_game(bends: 5)
  tab.type("Length of practice", "2 bends")
  tab.click("Practice")
  ride_to_halt(tab)
  _ = practice_to_end(tab, [(0, 0, 10), (-98, 19, 18)])
  tab
}

test "the results offer the replay, and then an ordinary trip at the logbook's length" {
  set_time_limit(120s)
  tab = practice_two_of_five_bends()
  results = tab.texts(css(".results"))
  tab.click("Ride it again")
  expect whereabouts(tab).starts_with("Practice · 2 bends") and tab.is_visible("Leave practice")
  tab.click("Results")
  expect tab.texts(css(".results")) == results
  tab.click("Take an ordinary trip")
  expect whereabouts(tab) == "5 bends · halt 1 of 2 · 0 m crawled"
}

test "more practice has the same length, in a cave that hasn't been seen" {
  set_time_limit(120s)
  tab = practice_two_of_five_bends()
  store_logbook(tab, saved_logbook(5, practiced: [first_draw]))
  tab.click("Practice a new cave")
  ride_to_halt(tab)
  point(tab, 0, 0, 10)
  expect stored_logbook(tab) == saved_logbook(5, practiced: [first_draw, first_draw + 1])
}
