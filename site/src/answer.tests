import test_tabs { BrowserTab, css, wait }
import ./helpers/playing { point, practice_to_halt, ride_on, whereabouts }

with test_tabs

fn said(tab: BrowserTab) -> List<Text> { tab.texts(css("#answer-words p")) }

test "after a guess, the answer is in words and on the dial until the player rides on" {
  set_time_limit(120s)
  tab = practice_to_halt()
  expect whereabouts(tab) == "Practice · 2 bends · halt 1 of 2 · 23 m crawled"
  expect said(tab) == [] and tab.count(css(".true-needle")) == 0
  point(tab, 180, 0, 10)
  wait(20s)
  expect whereabouts(tab) == "Practice · 2 bends · halt 1 of 2 · 23 m crawled"
  expect said(tab) == [
    "Your arrow was 45° off. You pointed straight behind and level. The cellar was 138° left and 17° up.",
    "Your distance was 5 m short. You guessed 10 m. It was 15 m.",
    "Bend 1 was 70° left.",
  ]

  expect tab.attribute(css(".needle"), "transform") == "rotate(180)"
  expect tab.attribute(css(".true-needle"), "transform") == "rotate(-138)"
  expect not tab.is_visible("Point") and not tab.is_visible(css(".results"))
  ride_on(tab)
  expect whereabouts(tab) == "Practice · 2 bends · halt 2 of 2 · 36 m crawled"
  expect said(tab) == [] and tab.count(css(".true-needle")) == 0
  expect tab.texts(css(".sliders strong")) == ["straight ahead", "level", "10 m"]
}

test "an answer names each bend since the previous halt" {
  set_time_limit(120s)
  tab = practice_to_halt(bends: 5, cave: 230)
  point(tab, 0, 0, 10)
  expect whereabouts(tab) == "Practice · 5 bends · halt 1 of 4 · 44 m crawled"
  expect said(tab)[2] == "Bend 1 was 180° left. Bend 2 was 105° right."
}

test "pressing Enter twice doesn't skip the answer, and Tab reaches Ride on" {
  tab = practice_to_halt()
  tab.press_in("Point", "enter")
  tab.press("enter")
  expect tab.is_focused("The answer")
  tab.press("tab")
  tab.press("enter")
  expect whereabouts(tab) == "Practice · 2 bends · halt 2 of 2 · 23 m crawled"
}

test "a double click on Point doesn't skip the answer" {
  set_time_limit(120s)
  tab = practice_to_halt()
  wait(1s)
  button = tab.bounding_box("Point")
  tab.double_click("Point")
  expect tab.bounding_box("Ride on").overlaps(button)
}
