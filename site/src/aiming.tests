// The controls at a halt, and the arrow that they move.
import test_tabs { BoundingBox, BrowserTab, css, wait }
import ./helpers/logbook_text { saved_logbook }
import ./helpers/playing {
  open_at_halt, ride_to_halt, scores, set_guess, store_logbook, whereabouts,
}

with test_tabs

fn readings(tab: BrowserTab) -> List<Text> { tab.texts(css(".sliders strong")) }

test "the sliders set the guess, and the dial follows" {
  tab = open_at_halt()
  expect readings(tab) == ["straight ahead", "level", "10 m"]
  tab.type("Turn", "-120")
  tab.type("Tilt", "25")
  tab.type("Distance", "31")
  expect readings(tab) == ["120° left", "25° up", "31 m"]
  expect tab.attribute(css(".needle"), "transform") == "rotate(-120)"
}

test "dragging the view swings the arrow right round, but not over the top" {
  set_time_limit(120s)
  tab = open_at_halt()
  tab.point_at(css("canvas"), 100.0, 410.0)
  tab.pointer_down()
  tab.point_at(css("canvas"), 400.0, 310.0)
  expect readings(tab) == ["90° right", "30° up", "10 m"]
  tab.point_at(css("canvas"), 800.0, 10.0)
  tab.pointer_up()
  tab.point_at(css("canvas"), 300.0, 300.0)
  expect readings(tab) == ["150° left", "90° up", "10 m"]
}

test "the dial follows a finger, and lets go when the touch is interrupted" {
  set_time_limit(120s)
  tab = open_at_halt()
  tab.finger_down(css(".dial"), 40.0, 0.0)
  expect readings(tab)[0] == "90° right"
  tab.finger_move(css(".dial"), -30.0, 30.0)
  tab.cancel_touch()
  tab.point_at(css(".dial"), 0.0, -30.0)
  expect readings(tab)[0] == "135° left"
}

test "pressing Enter twice answers one halt, and the next starts blank" {
  tab = open_at_halt(bends: 3)
  set_guess(tab, -99, 16, 15)
  tab.press_in("Point", "enter")
  tab.press("enter")
  ride_to_halt(tab)
  expect whereabouts(tab) == "3 bends · halt 2 of 2 · 48 m crawled"
  expect readings(tab) == ["straight ahead", "level", "10 m"]
}

fn is_arrow(tab: BrowserTab, x: F64, y: F64) -> Bool {
  color = tab.color_at(css("canvas"), x, y)
  color.b > color.r + 70 and color.b > color.g + 20
}

// Finds the arrow's head on the canvas, from its tip down to its two barbs.
fn arrowhead(tab: BrowserTab) -> BoundingBox {
  canvas = tab.bounding_box(css("canvas"))
  (middle, scale) = (canvas.width / 2.0, (canvas.width * canvas.height).sqrt())
  var tip = 0.0
  while not is_arrow(tab, middle, tip + 2.0) or not is_arrow(tab, middle, tip + 8.0) { tip += 1.0 }
  (half_width, height) = (0.091 * scale, 0.085 * scale)
  for side in [-0.5, 0.5] {
    expect is_arrow(tab, middle + side * half_width, tip + 0.7 * height + 1.0)
  }

  BoundingBox { x: middle - half_width, y: tip, width: 2.0 * half_width, height: height + 5.0 }
}

fn expect_head_in_sight(tab: BrowserTab) {
  head = arrowhead(tab)
  expect not tab.bounding_boxes(css(".aiming, .top-bar > *")).any(box => box.overlaps(head))
}

fn open_by_touch(width: Int, height: Int) -> BrowserTab {
  tab = test_tabs.open_blank_tab()
  tab.add_touch_screen()
  tab.resize(width, height)
  tab.visit("/?cave=7")
  tab.set_frame_rate(4)
  tab
}

test "on a small phone, the arrow's whole head shows from the start of the halt" {
  set_time_limit(240s)
  (width, height) = each((568, 320), (320, 480), (390, 664), (844, 340))
  tab = open_by_touch(width, height)
  tab.tap("Climb down")
  ride_to_halt(tab)
  expect_head_in_sight(tab)
  for control in [css(".dial"), "Turn", "Tilt", "Distance"] { tab.tap(control) }
  set_guess(tab, -98, 19, 18)
  wait(1s)
  expect_head_in_sight(tab)
  tab.tap("Point")
  wait(4s)
  expect scores(tab) == ["Direction 100 / 100", "Distance 100 / 100"]
}

// The sizes lie on both sides of each width and height at which the layout changes. Long practice
// has the tallest top bar.
test "in every window from 320x320 up, nothing covers the arrow's head" {
  set_time_limit(300s)
  tab = open_by_touch(320, 320)
  store_logbook(tab, saved_logbook(12))
  tab.tap("Practice")
  ride_to_halt(tab)
  for width in [320, 640, 641, 800, 801, 1280] {
    for height in [320, 321, 400, 401, 500, 501, 700] {
      tab.resize(width, height)
      wait(500ms)
      expect_head_in_sight(tab)
    }
  }
}
