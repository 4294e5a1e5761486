// The arrow that the player holds out at a halt.
import vectors { vec3 }
import ../rules/aim { Aim, Vector }
import ./camera { Axes, Camera, Pixel, Pose }
import ./faces { Face }

const bright_blue = vec3(0.3, 0.85, 1.2)
const dark_blue = vec3(0.08, 0.5, 0.9)

// The right half's corners, in meters to the right, up and forward. A ridge runs down the middle,
// from the neck to the tail.
const tip = vec3(0.0, 0.0, 0.5)
const barb = vec3(0.12, 0.0, 0.07)
const neck = vec3(0.0, 0.02, 0.14)
const side_of_neck = vec3(0.025, 0.0, 0.14)
const tail = vec3(0.0, 0.02, -0.14)
const side_of_tail = vec3(0.04, 0.0, -0.18)

const half = [[neck, barb, tip], [tail, side_of_neck, neck], [tail, side_of_tail, side_of_neck]]

// Where a corner is in the cave. The arrow is held below the eye, and leans up toward the middle of
// the view.
fn in_hand(eye: Vector, axes: Axes, corner: Vector) -> Vector {
  hand = eye + axes.forward * 0.7 - axes.up * 0.16
  forward = axes.forward + axes.up * 0.22
  hand + axes.right * corner.x + axes.up * corner.y + forward * corner.z
}

pub fn held(pose: Pose) -> List<Face> {
  axes = Axes(pose.aim)
  var faces = List<Face>()
  for outline in half {
    right = outline.map(at => in_hand(pose.eye, axes, at))
    left = outline.map(at => in_hand(pose.eye, axes, vec3(-at.x, at.y, at.z)))
    faces.push(Face(right, dark_blue, glow: 0.1))
    faces.push(Face(left.reversed(), bright_blue, glow: 0.1))
  }

  faces
}

// This many pixels of the shaft show too, if there's room.
const shaft_shown = 20.0

// How far the view has to rise for the whole head to show between two heights on the canvas. If
// the gap is tight, the head goes in the middle of it.
pub fn lift_between(top: F64, bottom: F64, size: Pixel) -> F64 {
  viewer = Camera(Pose { eye: vec3(0.0, 0.0, 0.0), aim: Aim {} }, size)
  head_top = viewer.project(in_hand(viewer.eye, viewer.axes, tip)).y
  head_bottom = viewer.project(in_hand(viewer.eye, viewer.axes, barb)).y
  spare = (bottom - top) - (head_bottom - head_top)
  max(head_bottom + min(shaft_shown, spare / 2.0) - bottom, 0.0)
}
