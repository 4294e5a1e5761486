// Decides what each frame shows: where the camera is, and what's painted in front of it.
import browser
import ./game
import ./paint/lamplight
import ./rules/survey
import ./scene/arrow
import ./scene/camera { Camera, Pixel, Pose, ease }
import ./scene/ride

pub fn paint_frame(pen: CanvasRenderingContext2D, size: Pixel) {
  lamplight.paint_darkness(pen, size)
  pose = if game.phase == :aiming { aiming_pose() } else { riding_pose() }
  camera = Camera(pose, size)
  lamplight.paint(pen, camera, game.scenery.around(game.trip.station()))
  if game.phase == :aiming { lamplight.paint(pen, camera, [arrow.held(pose)]) }
}

fn riding_pose() -> Pose {
  ahead = ride.pose_at(game.trip.cave.passage.stations, game.along)
  if game.trip.guesses.is_empty() { return ahead }
  aiming_pose().mix(ahead, ease(0.0, game.seconds_to_face_ahead, game.seconds))
}

// The player looks wherever the arrow points.
fn aiming_pose() -> Pose {
  route = game.trip.cave.passage.stations[..=game.trip.station()]
  Pose { eye: route[route.size - 1].in_meters(), aim: game.gaze.turned(survey.facing(route)) }
}
