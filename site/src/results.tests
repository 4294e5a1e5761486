import test_tabs { BrowserTab, css }
import ./playing { finish, open_at_halt, ride_to_halt, set_guess, whereabouts }

with test_tabs

fn scores(tab: BrowserTab) -> List<Text> { tab.texts(css(".scores > div")) }

test "the results give the figures that were worked out by hand" {
  tab = open_at_halt()
  finish(tab, 130, 20, 10)
  expect whereabouts(tab) == "2 bends · 31 m crawled"
  expect tab.texts(css("h2")) == ["Well pointed."]
  expect scores(tab) == ["Direction 74 / 100", "Distance 55 / 100"]
  expect tab.texts(css(".finding")) == [
    "Your arrow was 23° off. You pointed 130° right and 20° up. The cellar was 105° right and 24° up.",
    "Your distance was 8 m short. You guessed 10 m. It was 18 m.",
  ]

  // Both bends go right, so an arrow that's too far behind means that they felt too small.
  expect tab.has_text(css(".habit"), "You underestimated the turns.")
}

test "an exact distance doesn't make up for a bad arrow" {
  tab = open_at_halt()
  finish(tab, 65, 24, 18)
  expect scores(tab) == ["Direction 60 / 100", "Distance 100 / 100"]
  expect tab.has_text(css(".habit"), "You exaggerated the turns.")
  tab.click("Try a new cave")
  expect whereabouts(tab) == "2 bends · halt 1 of 1 · 0 m crawled"
}

test "each halt has its own report, and one bad arrow keeps the route as it is" {
  tab = open_at_halt(bends: 3)
  set_guess(tab, -72, 68, 22)
  tab.click("Point")
  ride_to_halt(tab)
  finish(tab, 130, 13, 20)
  expect scores(tab) == ["Direction 75 / 100", "Distance 75 / 100"]
  expect tab.texts(css(".finding strong")) == ["Your arrow was 0° off.", "Your distance was exact."]
  tab.click("Halt 1 45°")
  expect tab.texts(css(".finding strong"))
    == ["Your arrow was 45° off.", "Your distance was 11 m too far."]
  expect tab.has_text(css(".next-route"), "The next route has 3 bends.")
}

test "an exact arrow feels a bend as it is" {
  tab = open_at_halt()
  finish(tab, 105, 24, 18)
  expect tab.has_text(css(".habit"), "a 90° bend were 90°") and tab.is_visible("With turns at 100%")
  expect tab.attribute(css("path.imagined"), "transform") == "rotate(90)"
}
