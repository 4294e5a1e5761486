// The arrow that the player holds out at a halt.
import vectors { vec3 }
import ./camera { Axes, Pose }
import ./faces { Face }

const bright_blue = vec3(0.3, 0.85, 1.2)
const dark_blue = vec3(0.08, 0.5, 0.9)

// The right half's faces, in meters to the right, up and forward. A ridge runs down the middle.
const half = [
  [vec3(0.0, 0.02, 0.14), vec3(0.12, 0.0, 0.07), vec3(0.0, 0.0, 0.5)],
  [vec3(0.0, 0.02, -0.14), vec3(0.025, 0.0, 0.14), vec3(0.0, 0.02, 0.14)],
  [vec3(0.0, 0.02, -0.14), vec3(0.04, 0.0, -0.18), vec3(0.025, 0.0, 0.14)],
]

// It's held below the eye, and leans up toward the middle of the view.
pub fn held(pose: Pose) -> List<Face> {
  axes = Axes(pose.aim)
  hand = pose.eye + axes.forward * 0.7 - axes.up * 0.16
  forward = axes.forward + axes.up * 0.22
  var faces = List<Face>()
  for outline in half {
    right = outline.map(at => hand + axes.right * at.x + axes.up * at.y + forward * at.z)
    left = outline.map(at => hand - axes.right * at.x + axes.up * at.y + forward * at.z)
    faces.push(Face(right, dark_blue, glow: 0.1))
    faces.push(Face(left.reversed(), bright_blue, glow: 0.1))
  }

  faces
}
