// Directions, in degrees.
import vectors { Vec3, vec3 }

// A place or an offset in meters, where z is up.
pub type Vector = Vec3<F64>

// `turn` is to the right of the y axis, and `tilt` is above the horizon.
pub data Aim { turn: F64 = 0.0, tilt: F64 = 0.0 }

pub fn Aim.along(offset: Vector) -> Aim {
  Aim {
    turn: offset.x.atan2(offset.y).to_degrees(),
    tilt: offset.z.atan2(offset.xy().length()).to_degrees(),
  }
}

// One meter in this direction.
pub fn Aim.vector(self) -> Vector {
  (turn, tilt) = (@turn.to_radians(), @tilt.to_radians())
  vec3(turn.sin() * tilt.cos(), turn.cos() * tilt.cos(), tilt.sin())
}

pub fn Aim.turned(self, degrees: F64) -> Aim { Aim { turn: wrapped(@turn + degrees), tilt: @tilt } }

// In whole degrees, as the player sees it.
pub fn Aim.rounded(self) -> Aim { Aim { turn: @turn.round(), tilt: @tilt.round() } }

// Swings part of the way to another aim, by the shorter way round.
pub fn Aim.mix(self, other: Aim, share: F64) -> Aim {
  Aim {
    turn: @turn + wrapped(other.turn - @turn) * share,
    tilt: @tilt + (other.tilt - @tilt) * share,
  }
}

pub fn Aim.degrees_from(self, other: Aim) -> F64 {
  @vector().dot(other.vector()).clamp(-1.0, 1.0).acos().to_degrees()
}

// The same turn by the shorter way round, from -180 to 180.
pub fn wrapped(degrees: F64) -> F64 { 180.0 - (180.0 - degrees).floor_mod(360.0) }
