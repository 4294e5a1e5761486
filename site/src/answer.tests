// What practice shows after a guess: in words, on the dial and through the rock.
import test_tabs { BrowserTab, css, wait }
import vectors { vec2, vec3 }
import ./helpers/canvas { changes_picture, color_of, drag, net_over }
import ./helpers/playing { point, practice_to_halt, ride_on, set_guess, whereabouts }
import ./rules/aim { Aim }
import ./rules/cave
import ./rules/survey
import ./scene/camera { Camera, Pixel, Pose }

with test_tabs

fn said(tab: BrowserTab) -> List<Text> { tab.texts(css("#answer-words p")) }

test "after a guess, the answer is in words and on the dial until the player rides on" {
  set_time_limit(120s)
  tab = practice_to_halt()
  expect whereabouts(tab) == "Practice · 2 bends · halt 1 of 2 · 23 m crawled"
  expect said(tab) == [] and tab.count(css(".true-needle")) == 0
  point(tab, 180, 0, 10)
  wait(20s)
  expect whereabouts(tab) == "Practice · 2 bends · halt 1 of 2 · 23 m crawled"
  expect said(tab) == [
    "Your arrow was 45° off. You pointed straight behind and level. The cellar was 138° left and 17° up.",
    "Your distance was 5 m short. You guessed 10 m. It was 15 m.",
    "Bend 1 was 70° left.",
  ]

  expect tab.attribute(css(".needle"), "transform") == "rotate(180)"
  expect tab.attribute(css(".true-needle"), "transform") == "rotate(-138)"
  expect not tab.is_visible("Point") and not tab.is_visible(css(".results"))
  ride_on(tab)
  expect whereabouts(tab) == "Practice · 2 bends · halt 2 of 2 · 36 m crawled"
  expect said(tab) == [] and tab.count(css(".true-needle")) == 0
  expect tab.texts(css(".sliders strong")) == ["straight ahead", "level", "10 m"]
}

test "an answer names each bend since the previous halt" {
  set_time_limit(120s)
  tab = practice_to_halt(bends: 5, cave: 230)
  point(tab, 0, 0, 10)
  expect whereabouts(tab) == "Practice · 5 bends · halt 1 of 4 · 44 m crawled"
  expect said(tab)[2] == "Bend 1 was 180° left. Bend 2 was 105° right."
}

test "pressing Enter twice doesn't skip the answer, and Tab reaches Ride on" {
  tab = practice_to_halt()
  tab.press_in("Point", "enter")
  tab.press("enter")
  expect tab.is_focused("The answer")
  tab.press("tab")
  tab.press("enter")
  expect whereabouts(tab) == "Practice · 2 bends · halt 2 of 2 · 23 m crawled"
}

test "a double click on Point doesn't skip the answer" {
  set_time_limit(120s)
  tab = practice_to_halt()
  wait(1s)
  button = tab.bounding_box("Point")
  tab.double_click("Point")
  expect tab.bounding_box("Ride on").overlaps(button)
}

// The camera at the first halt of practice in cave 7, looking this way from straight ahead.
fn at_first_halt(turn: F64, tilt: F64, size: Pixel) -> Camera {
  route = cave.dig(7, 2).passage.stations[..=78]
  aim = Aim { turn, tilt }.turned(survey.facing(route))
  Camera(Pose { eye: route[78].in_meters(), aim }, size)
}

// Whether the dot in the cellar's hole is there. Lit rock is never this color. The house's walls
// lie over it, which can round its blue down.
fn shows_hole(tab: BrowserTab, viewer: Camera) -> Bool {
  color = color_of(tab, viewer, vec3(0.0, 0.0, 0.0))
  color.r == 255 and color.g == 194 and 100 <= color.b <= 102
}

test "the cellar shows from the guess until riding on, with no route" {
  set_time_limit(120s)
  tab = practice_to_halt()
  tab.resize(320, 520)
  viewer = at_first_halt(-138.0, 17.0, vec2(320.0, 520.0))
  set_guess(tab, -138, 17, 15)
  wait(2s)
  expect not shows_hole(tab, viewer)
  point(tab, 180, 0, 10)
  wait(3s)
  expect shows_hole(tab, viewer)

  // The dimmed rock is never this bright, so only the house and its name are drawn over it.
  (house, meter) = (viewer.project(vec3(0.0, 0.0, 2.5)), viewer.focal_length / 15.0)
  for pixel in net_over(viewer.size) {
    if (pixel - house).length() < 4.5 * meter { continue }
    expect tab.color_at(css("canvas"), pixel.x, pixel.y).r <= 125
  }

  // The view has hardly moved by the next frame.
  tab.set_frame_rate(60)
  tab.click("Ride on")
  wait(40ms)
  expect not shows_hole(tab, viewer) and color_of(tab, viewer, vec3(0.0, 0.0, 0.0)).r > 80
}

test "the view turns to the cellar by degrees" {
  set_time_limit(120s)
  tab = practice_to_halt()
  set_guess(tab, 180, 17, 10)
  wait(2s)
  tab.set_frame_rate(20)
  tab.click("Point")
  wait(100ms)
  size = vec2(900.0, 600.0)
  expect shows_hole(tab, at_first_halt(180.0, 17.0, size))
  wait(750ms)
  expect [-166.0, -164.0, -162.0, -160.0, -158.0, -156.0, -154.0].any(
    turn => shows_hole(tab, at_first_halt(turn, 17.0, size))
  )
  wait(2s)
  expect shows_hole(tab, at_first_halt(-138.0, 17.0, size))
}

test "P doesn't pause a halt, and no drag or P changes an answer" {
  set_time_limit(120s)
  tab = practice_to_halt()
  tab.press("p")
  expect not tab.is_visible("Resume") and changes_picture(tab, () => set_guess(tab, 180, 0, 10))
  tab.click("Point")
  wait(5s)
  screen = tab.screen()
  expect not changes_picture(tab, () => {
    drag(tab, up: 100.0)
    tab.press("p")
  })

  expect tab.screen() == screen and tab.has_text(css(".answer"), "Your arrow was 45° off.")
}
