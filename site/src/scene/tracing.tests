import vectors { vec2, vec3 }
import ../rules/aim { Aim }
import ./camera { Pose }

// Traces a level line for an eye that faces north. A place that's as far east as it is north lands
// 100 pixels right of the middle, which is at 500.
fn traced(places: [(F64, F64)]) -> List<Text> {
  viewer = Camera(Pose { eye: vec3(0.0, 0.0, 0.0), aim: Aim {}, lens: 0.1 }, vec2(1000.0, 1000.0))
  moves = pen_moves(viewer, places.map(((east, north)) => vec3(east, north, 0.0)))
  moves.map(move => (if move.is_drawn { "draw" } else { "lift" }) + " to {move.to.x.to_fixed(0)}")
}

test "a route that goes behind the eye and comes back isn't joined across the gap" {
  expect traced([(-0.6, 3.0), (-0.6, -1.0), (0.9, -1.0), (0.9, 3.0)])
    == ["lift to 480", "draw to 300", "lift to 800", "draw to 530"]
}

test "nothing is drawn behind the eye, or for a single place" {
  expect traced([(1.0, -1.0), (2.0, 0.2)]).is_empty()
  expect traced([(1.0, 1.0)]).is_empty() and traced([]).is_empty()
}
