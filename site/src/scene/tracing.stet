// How the pen moves to draw a line through some places in the cave.
import ../rules/aim { Vector }
import ./camera { Camera, Pixel }

// Lines are cut off where they come this many meters in front of the eye.
pub const cutoff = 0.3

pub data PenMove { to: Pixel, is_drawn: Bool }

pub fn pen_moves(camera: Camera, places: [Vector]) -> List<PenMove> {
  // A line that's all in front of the eye joins each place to the next, and joins nothing else.
  claim if places.size >= 2 and is_in_front(camera, places) { joins(result, camera, places) }

  var moves = List<PenMove>()
  for i in 1..places.size {
    invariant if i > 1 and is_in_front(camera, places) { joins(moves, camera, places[..i]) }

    (from, to) = (places[i - 1], places[i])
    (from_depth, to_depth) = (camera.relative(from).z, camera.relative(to).z)
    if from_depth < cutoff and to_depth < cutoff { continue }

    cut = from.mix(to, (cutoff - from_depth) / (to_depth - from_depth))
    if i == 1 or from_depth < cutoff {
      start = if from_depth < cutoff { cut } else { from }
      moves.push(PenMove { to: camera.project(start), is_drawn: false })
    }

    end = if to_depth < cutoff { cut } else { to }
    moves.push(PenMove { to: camera.project(end), is_drawn: true })
  }

  moves
}

spec fn is_in_front(camera: Camera, places: [Vector]) -> Bool {
  every place in places { camera.relative(place).z >= cutoff }
}

spec fn joins(moves: [PenMove], camera: Camera, places: [Vector]) -> Bool {
  moves.size == places.size and every i in 0..places.size {
    identical(moves[i].to, camera.project(places[i])) and moves[i].is_drawn == (i > 0)
  }
}
