// Perspective: where a place in the cave lands on the canvas.
import vectors { Vec2, vec2, vec3 }
import ../rules/aim { Aim, Vector }
import ./easing { mix }

// Nothing closer than this many meters in front of the eye can be drawn.
pub const nearest = 0.05

pub type Pixel = Vec2<F64>

// `lens` is the focal length as a share of the canvas's size, so a small one gives a wide view.
pub data Pose { eye: Vector, aim: Aim, lens: F64 = 0.58 }

pub fn Pose.mix(self, other: Pose, share: F64) -> Pose {
  Pose {
    eye: @eye.mix(other.eye, share),
    aim: @aim.mix(other.aim, share),
    lens: mix(@lens, other.lens, share),
  }
}

// Backs away to a pose that looks at `subject`. Unlike `mix`, it keeps the subject in view.
pub fn Pose.pulled_back(self, other: Pose, subject: Vector, share: F64) -> Pose {
  swung = @mix(other, share)
  distance = (other.eye - subject).length() * share
  Pose { ..swung, eye: @eye.mix(subject, share) - swung.aim.vector() * distance }
}

// The axes of someone who looks along an aim, without leaning to either side.
pub data Axes { right: Vector, up: Vector, forward: Vector }

pub fn Axes.new(aim: Aim) -> Axes {
  (forward, right) = (aim.vector(), Aim { turn: aim.turn + 90.0 }.vector())
  Axes { right, up: right.cross(forward), forward }
}

// The direction that's this many radians from the right toward up.
pub fn Axes.spoke(self, angle: F64) -> Vector { @right * angle.cos() + @up * angle.sin() }

// What's straight ahead is drawn `lift` pixels above the middle of the canvas.
pub data Camera { eye: Vector, axes: Axes, size: Pixel, focal_length: F64, lift: F64 }

pub fn Camera.new(pose: Pose, size: Pixel, lift: F64 = 0.0) -> Camera {
  focal_length = pose.lens * (size.x * size.y).sqrt()
  Camera { eye: pose.eye, axes: Axes(pose.aim), size, focal_length, lift }
}

// How far a place is to the right of the eye, above it and in front of it.
pub fn Camera.relative(self, place: Vector) -> Vector {
  offset = place - @eye
  vec3(offset.dot(@axes.right), offset.dot(@axes.up), offset.dot(@axes.forward))
}

// A place behind the eye is treated as just in front, which throws it far off the canvas's edge.
pub fn Camera.project(self, place: Vector) -> Pixel {
  seen = @relative(place)
  scale = @focal_length / max(seen.z, nearest)
  vec2(@size.x / 2.0 + seen.x * scale, @size.y / 2.0 - @lift - seen.y * scale)
}
