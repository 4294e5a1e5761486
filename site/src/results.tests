// What an ordinary trip's results say, and what they offer next.
import test_tabs { css }
import ./helpers/logbook_steps { expect_logbook }
import ./helpers/playing { finish, open_at_halt, play, point, ride_to_halt, scores, whereabouts }

with test_tabs

test "the results give the figures that were worked out by hand" {
  tab = open_at_halt()
  finish(tab, -122, 15, 10)
  expect whereabouts(tab) == "2 bends · 36 m crawled"
  expect tab.texts(css("h2")) == ["Well pointed."]
  expect scores(tab) == ["Direction 74 / 100", "Distance 55 / 100"]
  expect tab.texts(css(".finding")) == [
    "Your arrow was 23° off. You pointed 122° left and 15° up. The cellar was 98° left and 19° up.",
    "Your distance was 8 m short. You guessed 10 m. It was 18 m.",
  ]

  // Both bends go left, so an arrow that's too far behind means that they felt too small.
  expect tab.has_text(css(".habit"), "You underestimated the turns.")
  expect tab.is_visible("With turns at 73%")
  expect tab.has_text(css(".next-route"), "The next route has 3 bends.")
}

test "an exact distance doesn't make up for a bad arrow" {
  tab = open_at_halt()
  finish(tab, -60, 18, 18)
  expect scores(tab) == ["Direction 60 / 100", "Distance 100 / 100"]
  expect tab.has_text(css(".habit"), "You exaggerated the turns.")
  tab.click("Try a new cave")
  expect whereabouts(tab) == "2 bends · halt 1 of 1 · 0 m crawled"
}

test "each halt has its own report, and one bad arrow keeps the route as it is" {
  tab = open_at_halt(bends: 3)
  point(tab, -99, 61, 30)
  ride_to_halt(tab)
  finish(tab, 91, 12, 21)
  expect scores(tab) == ["Direction 75 / 100", "Distance 75 / 100"]
  expect tab.texts(css(".finding strong")) == ["Your arrow was 0° off.", "Your distance was exact."]
  tab.click("Halt 1 45°")
  expect tab.texts(css(".finding strong"))
    == ["Your arrow was 45° off.", "Your distance was 15 m too far."]
  expect tab.has_text(css(".next-route"), "The next route has 3 bends.")
}

test "a trip with three halts reports each, scores their means and is logged once" {
  set_time_limit(120s)
  tab = play(7, [(-62, 12, 58), (-133, 35, 43), (62, 24, 17)])
  expect whereabouts(tab) == "7 bends · 96 m crawled"

  // The arrows earn 100, 70 and 90 points, and the distances 50, 100 and 51.
  expect scores(tab) == ["Direction 87 / 100", "Distance 67 / 100"]
  for (halt, degrees, distance) in [
    (1, 0, "29 m too far"), (2, 27, "exact"), (3, 9, "16 m short"),
  ] {
    tab.click("Halt {halt} {degrees}°")
    expect tab.texts(css(".finding strong"))
      == ["Your arrow was {degrees}° off.", "Your distance was {distance}."]
  }

  tab.click("Ride it again")
  tab.click("Results")
  tab.click("Logbook")
  expect tab.count(css("tbody tr")) == 1 and tab.texts(css("tbody tr"))[0].starts_with("1 7 87 67 ")
  tab.click("Close")
  tab.click("Go deeper")
  expect whereabouts(tab) == "8 bends · halt 1 of 3 · 0 m crawled"
}

test "an arrow that's 31° off at any one of three halts keeps the route as it is" {
  set_time_limit(120s)
  var guesses = [(-62, 12, 29), (-133, 8, 43), (62, 15, 33)]
  missed = each(0..3)
  guesses[missed].1 += 31
  tab = play(7, guesses)
  expect tab.is_visible("Halt {missed + 1} 31°")
  tab.click("Try a new cave")
  expect whereabouts(tab) == "7 bends · halt 1 of 3 · 0 m crawled"
}

test "an exact arrow feels a bend as it is" {
  tab = open_at_halt()
  finish(tab, -98, 19, 18)
  expect tab.has_text(css(".habit"), "a 90° bend were 90°") and tab.is_visible("With turns at 100%")
  expect tab.attribute(css("path.imagined"), "transform") == "rotate(90)"
  expect tab.texts(css("figcaption strong")) == ["A 90° bend, and how it felt"]
}

test "the drawing of a bend is whole, at the least habit and at the most" {
  set_time_limit(120s)
  (turn, percent) = each((180, 30), (30, 170))
  tab = open_at_halt()
  finish(tab, turn, 0, 10)
  expect tab.is_visible("With turns at {percent}%")
  frame = tab.bounding_box(css(".bend"))
  for line in tab.bounding_boxes(css(".bend path")) {
    expect frame.x <= line.x <= frame.x + frame.width - line.width
    expect frame.y <= line.y <= frame.y + frame.height - line.height
  }
}

test "an arrow that reads the same as the cellar's direction is exact" {
  set_time_limit(120s)
  tab = play(7, [(-62, 12, 29), (-133, 8, 43), (62, 15, 33)])
  expect tab.texts(css(".finding"))[0]
    == "Your arrow was 0° off. You pointed 62° right and 15° up. The cellar was 62° right and 15° up."
  expect scores(tab) == ["Direction 100 / 100", "Distance 100 / 100"]
}

test "an arrow that points straight up shows no habit" {
  tab = open_at_halt()
  finish(tab, each(-130, -70), 90, 18)
  expect tab.texts(css(".habit strong")) == ["This trip doesn’t show how you feel turns."]
  expect tab.texts(css("figcaption strong")) == ["A 90° bend, and the nearest fit"]
}

test "the heading, the score and the next length change at just the right misses" {
  set_time_limit(120s)
  (tilt, miss, heading, direction, bends) = each(
    (29, 10, "Dead on.", 88, 3),
    (30, 11, "Well pointed.", 87, 3),
    (49, 30, "Well pointed.", 66, 3),
    (50, 31, "Not quite.", 65, 2),
    (79, 60, "Not quite.", 33, 2),
    (80, 61, "The cave turned you around.", 32, 2),
  )

  tab = open_at_halt()
  finish(tab, -98, tilt, 18)
  expect tab.is_visible("Halt 1 {miss}°") and tab.texts(css("h2")) == [heading]
  expect scores(tab)[0] == "Direction {direction} / 100"
  expect tab.has_text(css(".next-route"), "The next route has {bends} bends.")
}

test "passing the longest route offers a new cave, and no deeper one" {
  set_time_limit(120s)
  tab = play(12, [(128, 28, 20), (-38, 17, 25), (78, 17, 27)])
  expect scores(tab) == ["Direction 100 / 100", "Distance 100 / 100"]
  expect tab.has_text(css(".next-route"), "No cave is longer than this one.")
  expect tab.texts(css(".results footer button")) == ["Try a new cave", "Ride it again"]
  expect_logbook(tab, 12, ["Passed"])
}
