import test_tabs { BrowserTab, css }
import ./playing { open_at_halt }

with test_tabs

fn readings(tab: BrowserTab) -> List<Text> { tab.texts(css(".sliders strong")) }

test "the sliders set the guess, and the dial follows" {
  tab = open_at_halt()
  expect readings(tab) == ["straight ahead", "level", "10 m"]
  tab.type("Turn", "-120")
  tab.type("Tilt", "25")
  tab.type("Distance", "31")
  expect readings(tab) == ["120° left", "25° up", "31 m"]
  expect tab.attribute(css(".needle"), "transform") == "rotate(-120)"
}

test "dragging the view swings the arrow right round, but not over the top" {
  set_time_limit(120s)
  tab = open_at_halt()
  tab.point_at(css("canvas"), 100.0, 410.0)
  tab.pointer_down()
  tab.point_at(css("canvas"), 400.0, 310.0)
  expect readings(tab) == ["90° right", "30° up", "10 m"]
  tab.point_at(css("canvas"), 800.0, 10.0)
  tab.pointer_up()
  tab.point_at(css("canvas"), 300.0, 300.0)
  expect readings(tab) == ["150° left", "90° up", "10 m"]
}

test "the dial follows a finger, and lets go when the touch is interrupted" {
  set_time_limit(120s)
  tab = open_at_halt()
  tab.finger_down(css(".dial"), 40.0, 0.0)
  expect readings(tab)[0] == "90° right"
  tab.finger_move(css(".dial"), -30.0, 30.0)
  tab.cancel_touch()
  tab.point_at(css(".dial"), 0.0, -30.0)
  expect readings(tab)[0] == "135° left"
}
