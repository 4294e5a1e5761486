// What grows on the rock. These are landmarks, which make a turn easier to feel as they sweep by.
import random { Rng }
import vectors { vec3 }
import ../rules/aim { Vector }
import ./faces { Color, Face, turned }
import ./walls { Ring }

const calcite = vec3(0.93, 0.87, 0.75)
const glowworm_blue = vec3(0.35, 0.95, 1.3)

const crystal_colors: List<Color> = [
  vec3(0.3, 0.58, 0.95), vec3(0.58, 0.44, 0.95), vec3(0.3, 0.62, 0.66),
]

pub fn grow(edit rng: Rng, ring: Ring) -> List<Face> {
  var grown = List<Face>()
  if rng.chance(0.6) {
    grown.append(dripstone(edit rng, spot(edit rng, ring, 45, 80), -1.0))
  }

  if rng.chance(0.25) {
    grown.append(dripstone(edit rng, spot(edit rng, ring, -50, -38), 1.0))
  }

  if rng.chance(0.07) {
    grown.append(crystals(edit rng, spot(edit rng, ring, -40, 30), ring.center))
  }

  for _ in 0..2 {
    grown.append(glowworm(edit rng, spot(edit rng, ring, 40, 90)))
  }

  grown
}

// A corner on either wall, between two angles in degrees above the ring's middle.
fn spot(edit rng: Rng, ring: Ring, lowest: Int, highest: Int) -> Vector {
  side = rng.between(lowest, highest) * walls.sides / 360
  either = if rng.chance(0.5) { side } else { walls.sides / 2 - side }
  ring.corners[either.floor_mod(walls.sides)]
}

// `upward` is 1 for a stalagmite, and -1 for a stalactite.
fn dripstone(edit rng: Rng, root: Vector, upward: F64) -> List<Face> {
  length = 0.25 + 0.5 * rng.float()
  growth = vec3(0.0, 0.0, upward * length)
  profile = [(-0.12, length * 0.24), (0.2, length * 0.12), (0.6, length * 0.07), (1.0, 0.006)]
  turned(root, root + growth, profile, calcite)
}

fn crystals(edit rng: Rng, root: Vector, toward: Vector) -> List<Face> {
  color = crystal_colors[rng.below(crystal_colors.size)]
  var cluster = List<Face>()
  for _ in 0..6 {
    lean = (toward - root).normalize_or_zero() + scatter(edit rng) * 1.7
    tip = root + lean * (0.14 + 0.2 * rng.float())
    profile = [(0.0, 0.025), (0.72, 0.05), (1.0, 0.0)]
    cluster.append(turned(root, tip, profile, color, sides: 5, glow: 0.25 + 0.25 * rng.float()))
  }

  cluster
}

fn glowworm(edit rng: Rng, root: Vector) -> List<Face> {
  top = root + scatter(edit rng) * 0.2 - vec3(0.0, 0.0, 0.14)
  profile = [(0.0, 0.0), (0.5, 0.006), (1.0, 0.0)]
  turned(top, top - vec3(0.0, 0.0, 0.014), profile, glowworm_blue, sides: 3, glow: 0.9)
}

fn scatter(edit rng: Rng) -> Vector { vec3(rng.float(), rng.float(), rng.float()) - 0.5 }
