import json
import ../helpers/logbook_text { saved_logbook }
import ../rules/logbook { Logbook }
import ../rules/score { Fix }
import ../rules/survey

expect [0.0, 1.0, 5.5, 11.0, 99.0].map(seconds => along(0.0, 80.0, seconds))
  == [0.0, 4.0, 40.0, 80.0, 80.0]

fn spot_at(stride: Int) -> Spot { Spot { station: max(stride, 0), past: F64(min(stride, 0)) } }

test "the view never jerks, and at a halt it faces the way that guesses count from" (seed: u32) {
  dug = cave.dig(seed, 3)
  stations = dug.passage.stations
  for stride in -12..dug.halts[1] {
    (here, next) = (pose_at(stations, spot_at(stride)), pose_at(stations, spot_at(stride + 1)))
    expect aim.wrapped(next.aim.turn - here.aim.turn).abs() < 7.0
    expect (next.aim.tilt - here.aim.tilt).abs() < 10.0
  }

  for halt in dug.halts {
    off = pose_at(stations, spot_at(halt)).aim.turn - survey.facing(stations[..=halt])
    expect aim.wrapped(off).abs() < 0.5
  }
}

// The page counts a longer frame as 250 ms.
type FrameMilliseconds = Int where 4 <= it <= 250

// Rides a whole trip, and returns where the eye was in each frame below the cellar.
fn eyes_on(edit current: Outing, frame: FrameMilliseconds) -> List<Vector> {
  var eyes = List<Vector>()
  current.climb_down()
  while not current.trip.is_over() {
    var seconds = 0.0
    while current.phase == :riding {
      seconds += F64(frame) / 1000.0
      expect seconds < 60.0
      current.ride_to(toward_halt(current.trip, seconds))
      if current.viewpoint.past >= 0.0 { eyes.push(pose_of(current).eye) }
    }

    if current.point(Fix { aim: Aim {}, meters: 1 }) is some(report) { _ = report.hand_in() }
  }

  eyes
}

test "the eye rides the whole revealed route in order, with no leaps" (
  seed: u32,
  bends: cave.Bends,
  frame: FrameMilliseconds,
) {
  var current = Outing(seed, json.decode<Logbook>(saved_logbook(bends)))
  eyes = eyes_on(edit current, frame)
  route = current.trip.revealed_line() else panic("the trip is over")

  // At 8 strides a second, the top speed is a little over 2.4 m a second.
  var reached = 0, last_eye = route[0]
  for eye in eyes {
    expect (eye - last_eye).length() <= 2.43 * F64(frame) / 1000.0
    while not is_between(eye, route[reached], route[reached + 1]) {
      reached += 1
      expect reached < route.size - 1
    }

    last_eye = eye
  }

  expect last_eye == route[route.size - 1]
}

fn is_between(place: Vector, from: Vector, to: Vector) -> Bool {
  (place - from).length() + (to - place).length() < (to - from).length() + 1e-9
}
