// How the caver moves from halt to halt. A position `along` the passage is counted in strides.
import vectors { vec3 }
import ../rules/aim { Aim, Vector }
import ../rules/passage { Station }
import ./camera { Pose, ease }

// The ride starts this far before the hole, standing in the cellar.
pub const start = -12.0

const standing = Pose { eye: vec3(0.0, -2.9, 1.6), aim: Aim { tilt: -14.0 }, lens: 0.7 }

const strides_a_second = 8.0
const seconds_to_speed_up = 1.0

// Where the caver is, some seconds after setting out. They start and stop gently.
pub fn along(from: F64, to: F64, seconds: F64) -> F64 {
  seconds_left = (to - from) / strides_a_second + seconds_to_speed_up - seconds
  if seconds < seconds_left {
    from + covered(seconds)
  } else {
    to - covered(max(seconds_left, 0.0))
  }
}

fn covered(seconds: F64) -> F64 {
  speeding_up = min(seconds, seconds_to_speed_up)
  strides_a_second * (speeding_up * speeding_up / seconds_to_speed_up / 2.0 + seconds - speeding_up)
}

pub fn pose_at(stations: [Station], along: F64) -> Pose {
  if along < 0.0 {
    return standing.mix(pose_at(stations, 0.0), ease(start, 0.0, along))
  }

  // The caver looks a little way ahead, and so into each bend.
  eye = place_at(stations, along)
  ahead = place_at(stations, along + 3.5).mix(place_at(stations, along + 5.0), 0.5)
  Pose { eye, aim: Aim.along(ahead - eye) }
}

pub fn place_at(stations: [Station], along: F64) -> Vector {
  behind = along.to_int_clamped(0, stations.size - 2)
  stations[behind].in_meters().mix(stations[behind + 1].in_meters(), along - F64(behind))
}
