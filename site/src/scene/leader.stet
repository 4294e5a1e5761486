// The caver who crawls ahead, and gives the passage its scale.
import vectors { vec3 }
import ../rules/aim { Aim, Vector }
import ../rules/passage { Station }
import ./camera { Axes }
import ./faces { Face, turned }
import ./ride

const strides_ahead = 10.0

// The leader went down first, and waits here at the foot of the shaft.
const waits_at = 33.0

const suit = vec3(0.92, 0.30, 0.16)
const helmet = vec3(1.0, 1.0, 1.0)
const pack = vec3(0.95, 0.76, 0.2)
const rubber = vec3(0.16, 0.17, 0.2)

pub fn crawling(stations: [Station], player_along: F64) -> List<Face> {
  along = max(player_along + strides_ahead, waits_at)
  center = ride.place_at(stations, along)
  axes =
    Axes(Aim.along(ride.place_at(stations, along + 1.0) - ride.place_at(stations, along - 1.0)))
  body = Body { floor: center - axes.up * 0.88, axes }
  swing = (along * 1.1).sin() * 0.15
  body.trunk(swing) + body.limbs(1.0, swing) + body.limbs(-1.0, -swing)
}

data Body { floor: Vector, axes: Axes }

// A place that's given in meters to the right, up and forward.
fn Body.at(self, right: F64, up: F64, forward: F64) -> Vector {
  @floor + @axes.right * right + @axes.up * up + @axes.forward * forward
}

fn Body.trunk(self, swing: F64) -> List<Face> {
  sway = swing * 0.15
  rounded(@at(sway, 0.48, -0.16), @at(-sway, 0.58, 0.62), 0.2, suit)
    + rounded(@at(sway, 0.7, 0.08), @at(-sway, 0.75, 0.46), 0.11, pack)
    + rounded(@at(0.0, 0.68, 0.64), @at(0.0, 0.98, 0.7), 0.14, helmet)
}

// `side` is 1 for the right arm and leg, and -1 for the left.
fn Body.limbs(self, side: F64, swing: F64) -> List<Face> {
  knee = @at(side * 0.17, 0.06, swing)
  ankle = @at(side * 0.17, 0.16, swing - 0.42)
  rounded(@at(side * 0.1, 0.58, -0.02), knee, 0.1, suit)
    + rounded(knee, ankle, 0.075, suit)
    + rounded(
      @at(side * 0.17, 0.24, swing - 0.4),
      @at(side * 0.18, 0.0, swing - 0.48),
      0.065,
      rubber,
    )
    + rounded(@at(side * 0.13, 0.68, 0.44), @at(side * 0.32, 0.02, 0.6 - swing), 0.065, suit)
}

fn rounded(from: Vector, to: Vector, radius: F64, color: faces.Color) -> List<Face> {
  shape = [(0.0, 0.0), (0.08, 0.7), (0.3, 1.0), (0.7, 1.0), (0.92, 0.7), (1.0, 0.0)]
  turned(from, to, shape.map(((share, width)) => (share, width * radius)), color, sides: 8)
}
