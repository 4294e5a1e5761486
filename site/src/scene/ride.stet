// How the caver moves from halt to halt. A position `along` the passage is counted in strides.
import vectors { vec3 }
import ../rules/aim { Aim, Vector }
import ../rules/cave
import ../rules/outing { Outing, Spot }
import ../rules/passage { Station }
import ../rules/trip { Trip }
import ./camera { Pose }
import ./easing { ease }

const start = outing.in_cellar.along()

// After a guess, the view swings back to the passage before the ride goes on.
pub const seconds_to_face_ahead = 1.4

const standing = Pose { eye: vec3(0.0, -2.9, 1.6), aim: Aim { tilt: -14.0 }, lens: 0.7 }

const strides_a_second = 8.0
const seconds_to_speed_up = 1.0

// Where the caver is, some seconds after leaving the cellar or making a guess.
pub fn toward_halt(trip: Trip, seconds: F64) -> F64 {
  (halts, passed) = (trip.cave.halts, trip.guesses.size)
  if passed == 0 { return along(start, F64(halts[0]), seconds) }
  along(F64(halts[passed - 1]), F64(halts[passed]), max(seconds - seconds_to_face_ahead, 0.0))
}

// Where the caver is, some seconds into a replay.
pub fn replayed(trip: Trip, seconds: F64) -> F64 {
  along(F64(cave.foot_of_shaft), F64(trip.station()), seconds)
}

// Where the caver is, some seconds after setting out. They start and stop gently.
fn along(from: F64, to: F64, seconds: F64) -> F64 {
  seconds_left = (to - from) / strides_a_second + seconds_to_speed_up - seconds
  if seconds < seconds_left {
    from + covered(seconds)
  } else {
    to - covered(max(seconds_left, 0.0))
  }
}

fn covered(seconds: F64) -> F64 {
  speeding_up = min(seconds, seconds_to_speed_up)
  strides_a_second * (speeding_up * speeding_up / seconds_to_speed_up / 2.0 + seconds - speeding_up)
}

// What the player sees on the move.
pub fn pose_of(current: Outing) -> Pose {
  spec stations = current.trip.cave.passage.stations
  spec reached = current.trip.station()
  spec past = current.viewpoint.past

  // Once the eye is down the hole, it's between the trail's last station and the next.
  claim if current.phase == :riding and past >= 0.0 {
    identical(
      result.eye,
      stations[reached].in_meters().mix(stations[reached + 1].in_meters(), past),
    )
  }

  pose_at(current.trip.cave.passage.stations, current.viewpoint)
}

fn pose_at(stations: [Station], spot: Spot) -> Pose {
  if spot.past >= 0.0 { return crawling_pose(stations, spot) }
  standing.mix(crawling_pose(stations, Spot { station: 0 }), ease(start, 0.0, spot.past))
}

// The caver looks a little way ahead, and so into each bend.
fn crawling_pose(stations: [Station], spot: Spot) -> Pose {
  eye = stations[spot.station].in_meters().mix(stations[spot.station + 1].in_meters(), spot.past)
  ahead = place_at(stations, spot.along() + 3.5).mix(place_at(stations, spot.along() + 5.0), 0.5)
  Pose { eye, aim: Aim.along(ahead - eye) }
}

pub fn place_at(stations: [Station], along: F64) -> Vector {
  behind = along.to_int_clamped(0, stations.size - 2)
  stations[behind].in_meters().mix(stations[behind + 1].in_meters(), along - F64(behind))
}
