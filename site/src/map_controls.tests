// How the map pulls back, turns and zooms.
import browser
import test_tabs { css, wait }
import vectors { vec3 }
import extra/gestures
import ./helpers/canvas { changes_picture, color_of, drag, halts_of, is_blue, overview }
import ./helpers/playing { finish, open_at_halt, point, ride_to_halt }
import ./scene/camera { Camera }

with test_tabs

test "choosing a halt shows its arrow, and the cave turns and zooms" {
  set_time_limit(120s)
  tab = open_at_halt(bends: 3)
  point(tab, -20, 0, 10)
  ride_to_halt(tab)
  finish(tab, 91, 0, 20)
  halts = halts_of(7, 3, [(-20, 0, 10), (91, 0, 20)])

  // The first halt is at (-14.37, 2.92) and faces -160°, so its arrow runs due south.
  on_first_arrow = vec3(-14.38, -2.0, -4.24)
  expect not is_blue(color_of(tab, overview(tab, halts), on_first_arrow))

  tab.click(css("[role=tab]:first-child"))
  drag(tab, right: 200.0, up: -100.0)
  turned = overview(tab, halts, turned: 60.0, tilt: -85.0)
  expect is_blue(color_of(tab, turned, on_first_arrow))

  tab.press_in(css("canvas"), "+")
  wait(1s)
  step = gestures.key(KeyEvent { key: "+", target_is_self: true }, 1.0, 1.0) else panic("no zoom")
  zoomed = Camera { ..turned, focal_length: turned.focal_length * step.scale }
  expect step.scale > 1.0 and is_blue(color_of(tab, zoomed, on_first_arrow))
}

test "the map pulls back by degrees, unless the browser asks for reduced motion" {
  set_time_limit(120s)
  is_reduced = each(false, true)
  tab = open_at_halt()
  tab.set_reduced_motion(is_reduced)
  finish(tab, -122, 15, 10)
  wait(1s)
  expect changes_picture(tab, () => wait(5s)) == not is_reduced
}

test "the map zooms only so far either way, and tilts no further than level" {
  set_time_limit(240s)
  tab = open_at_halt()
  finish(tab, -122, 15, 10)
  wait(5s)
  for key in ["+", "-"] {
    expect changes_picture(tab, () => {
      for _ in 0..30 { tab.press_in(css("canvas"), key) }
    })

    expect not changes_picture(tab, () => tab.press_in(css("canvas"), key))
  }

  expect changes_picture(tab, () => drag(tab, up: 250.0))
  expect not changes_picture(tab, () => drag(tab, up: 250.0))
}
