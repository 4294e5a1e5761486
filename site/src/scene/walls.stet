// The rock around a passage: a ring of corners at each station, and faces between the rings.
import math { tau }
import random { Rng }
import vectors { vec3 }
import extra/perlin { Noise }
import ../rules/aim { Aim, Vector }
import ../rules/cave { Cave }
import ../rules/passage { Station }
import ./camera { Axes }
import ./easing { ease, mix }
import ./faces { Color, Face }

// A ring's corners start on the right, and go over the roof and then across the floor.
pub const sides = 28

pub const hole_radius = 0.85

// The passage's proof relies on the walls' keeping within this.
const widest = F64(passage.reach) / 1000.0

const floor_depth = 0.9

// Level bands of rock show the caver which way is up, and so when the passage climbs.
const strata: List<Color> = [
  vec3(0.80, 0.66, 0.50),
  vec3(0.74, 0.52, 0.36),
  vec3(0.86, 0.78, 0.64),
  vec3(0.52, 0.49, 0.48),
  vec3(0.78, 0.60, 0.40),
  vec3(0.64, 0.44, 0.33),
  vec3(0.70, 0.66, 0.60),
]

const stratum_height = 0.55
const clay = vec3(0.64, 0.52, 0.40)

pub data Ring { center: Vector, corners: List<Vector> }

pub fn rings(cave: Cave) -> List<Ring> {
  var rng = random.new(cave.seed)
  bumps = Noise { grid_spacing: 3.2, seed: cave.seed, octaves: 3, gain: 0.45 }
  stations = cave.passage.stations
  List.filled_by(stations.size - 1, i => ring(edit rng, bumps, stations[i], stations[i + 1]))
}

fn ring(edit rng: Rng, bumps: Noise, station: Station, next: Station) -> Ring {
  center = station.in_meters()
  axes = Axes(Aim.along(next.in_meters() - center))

  // The shaft starts as a neat round hole, and roughens on the way down.
  roughness = ease(0.0, -1.5, center.z)
  corners = List.filled_by(sides, side => {
    angle = (F64(side) + (rng.float() - 0.5) * 0.7 * roughness) / F64(sides) * tau
    outward = axes.spoke(angle)
    radius = rough_radius(bumps, center + outward * 1.3, -angle.sin()) + rng.float() * 0.06
    stagger = axes.forward * (rng.float() * 0.08 * roughness)
    center + outward * min(mix(hole_radius, radius, roughness), widest - 0.01) + stagger
  })

  Ring { center, corners }
}

// `downward` is 1 straight toward the floor, which is flatter than the rest.
fn rough_radius(bumps: Noise, place: Vector, downward: F64) -> F64 {
  bump = bumps.sample_3d(place.x, place.y, place.z * 1.6)
  radius = 1.36 + 0.62 * bump
  if downward > 0.0 { min(radius, (floor_depth + 0.15 * bump) / downward) } else { radius }
}

// The faces between two neighboring rings, which show from the inside.
pub fn band(edit rng: Rng, near: Ring, far: Ring) -> List<Face> {
  var faces = List<Face>()
  for side in 0..sides {
    next = (side + 1) % sides
    (a, b, c, d) = (near.corners[side], near.corners[next], far.corners[next], far.corners[side])
    halves = if rng.chance(0.5) { [[a, b, c], [a, c, d]] } else { [[a, b, d], [b, c, d]] }
    for corners in halves {
      var face = Face(corners[..], clay)
      face.color = rock_color(face) * (0.94 + 0.12 * rng.float())
      faces.push(face)
    }
  }

  faces
}

fn rock_color(face: Face) -> Color {
  level = face.center.z / stratum_height
  stratum = level.floor().to_int_clamped()
  (below, above) =
    (strata[stratum.floor_mod(strata.size)], strata[(stratum + 1).floor_mod(strata.size)])
  below.mix(above, ease(0.6, 1.0, level - level.floor())).mix(clay, ease(0.7, 0.95, face.normal.z))
}
