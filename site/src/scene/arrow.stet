// The arrow that the player holds out at a halt.
import vectors { vec3 }
import ../rules/aim { Aim }
import ./camera { Axes, Camera, Pixel, Pose }
import ./faces { Face }

const bright_blue = vec3(0.3, 0.85, 1.2)
const dark_blue = vec3(0.08, 0.5, 0.9)

// The right half's faces, in meters to the right, up and forward. A ridge runs down the middle.
const half = [
  [vec3(0.0, 0.02, 0.14), vec3(0.12, 0.0, 0.07), vec3(0.0, 0.0, 0.5)],
  [vec3(0.0, 0.02, -0.14), vec3(0.025, 0.0, 0.14), vec3(0.0, 0.02, 0.14)],
  [vec3(0.0, 0.02, -0.14), vec3(0.04, 0.0, -0.18), vec3(0.025, 0.0, 0.14)],
]

// It's held below the eye, and leans up toward the middle of the view.
pub fn held(pose: Pose) -> List<Face> {
  axes = Axes(pose.aim)
  hand = pose.eye + axes.forward * 0.7 - axes.up * 0.16
  forward = axes.forward + axes.up * 0.22
  var faces = List<Face>()
  for outline in half {
    right = outline.map(at => hand + axes.right * at.x + axes.up * at.y + forward * at.z)
    left = outline.map(at => hand - axes.right * at.x + axes.up * at.y + forward * at.z)
    faces.push(Face(right, dark_blue, glow: 0.1))
    faces.push(Face(left.reversed(), bright_blue, glow: 0.1))
  }

  faces
}

// This many pixels of the shaft show too, if there's room.
const shaft_shown = 20.0

// How far the view has to rise for the whole head to show between two heights on the canvas. If
// the gap is tight, the head goes in the middle of it.
pub fn lift_between(top: F64, bottom: F64, size: Pixel) -> F64 {
  pose = Pose { eye: vec3(0.0, 0.0, 0.0), aim: Aim {} }
  viewer = Camera(pose, size)
  right_of_head = held(pose)[0].corners
  (barb, tip) = (viewer.project(right_of_head[1]).y, viewer.project(right_of_head[2]).y)
  spare = (bottom - top) - (barb - tip)
  max(barb + min(shaft_shown, spare / 2.0) - bottom, 0.0)
}
