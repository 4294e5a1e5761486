// Paints solid things by the light of the caver's lamp, from the furthest to the nearest.
import browser
import vectors { vec3 }
import ../scene/camera { Camera, Pixel }
import ../scene/easing { ease }
import ../scene/faces { Color, Face }

// The lamp shows nothing beyond this many meters.
const lamp_range = 12.0

const darkness = vec3(0.02, 0.03, 0.05)
const warm_light = vec3(1.0, 0.87, 0.68)
const cool_light = vec3(0.07, 0.13, 0.21)

pub fn paint_darkness(pen: CanvasRenderingContext2D, size: Pixel) {
  pen.fill_style = css_color(darkness)
  pen.fill_rect(0, 0, size.x, size.y)
}

// As `cleared` goes from 0 to 1, the faces shrink away, starting from the middle of the view.
pub fn paint(
  pen: CanvasRenderingContext2D,
  camera: Camera,
  take faces: List<Face>,
  cleared: F64 = 0.0,
) {
  faces.sort_by(face => -(face.center - camera.eye).length_squared())
  for face in faces {
    pen.fill_style = css_color(lit(camera, face))
    fill(pen, camera, face, cleared)
  }
}

pub fn in_view(camera: Camera, faces: [Face]) -> List<Face> {
  faces.filter(face => can_see(camera, face))
}

fn can_see(camera: Camera, face: Face) -> Bool {
  if face.normal.dot(camera.eye - face.center) <= 0.0 { return false }

  // A face whose center is out of view may still have a corner in it.
  margin = 0.6
  seen = camera.relative(face.center)
  half_view = camera.size * (seen.z / camera.focal_length / 2.0)
  lifted = seen.y + camera.lift * seen.z / camera.focal_length
  0.0 < seen.z < lamp_range
    and seen.x.abs() < half_view.x + margin
    and lifted.abs() < half_view.y + margin
}

fn lit(camera: Camera, face: Face) -> Color {
  // The lamp is a little above the eye and to one side, which brings out the rock's relief.
  ray = face.center - (camera.eye + camera.axes.up * 0.25 - camera.axes.right * 0.2)
  distance = ray.length()
  squareness = max(-face.normal.dot(ray) / distance, 0.0)
  beam = 0.1 + 1.5 * ease(0.62, 1.0, camera.axes.forward.dot(ray) / distance)
  strength = 2.7 * beam * (0.16 + squareness) / (1.0 + distance * distance * 0.17)

  // As in a photograph, strong light levels off instead of burning out.
  light = warm_light * (1.3 * strength / (1.0 + strength) + face.glow) + cool_light
  darkness.mix(face.color * light, ease(lamp_range, lamp_range * 0.45, distance))
}

fn fill(pen: CanvasRenderingContext2D, camera: Camera, face: Face, cleared: F64) {
  center = camera.project(face.center)
  delay = min((center - camera.size / 2.0).length() / camera.size.length(), 0.5)
  share = 1.0 - ease(delay, delay + 0.5, cleared)
  pen.begin_path()
  for corner in face.corners {
    // Each face is spread by a pixel or so, or dark seams would show between them.
    spoke = camera.project(corner) - center
    pixel = center + spoke * (1.0 + 1.4 / max(spoke.length(), 1.0)) * share
    pen.line_to(pixel.x, pixel.y)
  }

  pen.fill()
}

fn css_color(color: Color) -> Text { "rgb({level(color.x)},{level(color.y)},{level(color.z)})" }

fn level(share: F64) -> Int { (share * 255.0).to_int_clamped(0, 255) }
