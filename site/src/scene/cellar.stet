// The cellar where every trip begins. It's a round brick room, with the hole in the middle.
import math { tau }
import random { Rng }
import vectors { vec3 }
import ../rules/aim { Vector }
import ./faces { Face, turned }
import ./walls

const room_radius = 3.4
const bricks_in_a_course = 44
const course_height = 0.22
const mortar = 0.03
const lantern_at = vec3(1.7, 0.6, 0.0)

const brick = vec3(0.62, 0.36, 0.26)
const flagstone = vec3(0.56, 0.52, 0.48)
const oak = vec3(0.60, 0.40, 0.22)
const iron = vec3(0.20, 0.20, 0.23)
const rope_red = vec3(0.95, 0.30, 0.20)

pub fn room() -> List<Face> {
  var rng = random.new(1)
  var all = floor(edit rng) + wall(edit rng) + tripod() + lantern()
  for (x, y) in [(-2.3, 1.3), (-1.65, 2.15), (2.0, 1.95)] { all.append(barrel(vec3(x, y, 0.0))) }
  for edit face in all { face.glow += lantern_light(face) }
  all
}

fn lantern_light(face: Face) -> F64 {
  ray = lantern_at + vec3(0.0, 0.0, 0.45) - face.center
  (0.25 + max(face.normal.dot(ray.normalize_or_zero()), 0.0)) / (0.9 + 0.5 * ray.length_squared())
}

// `share` is how far round the room the place is, where 1 is all the way.
fn around(share: F64, radius: F64, height: F64 = 0.0) -> Vector {
  vec3((share * tau).cos() * radius, (share * tau).sin() * radius, height)
}

fn floor(edit rng: Rng) -> List<Face> {
  (circles, count) = (10, 2 * walls.sides)
  width = (room_radius - walls.hole_radius) / F64(circles)
  var stones = List<Face>()
  for circle in 0..circles {
    inner = walls.hole_radius + F64(circle) * width
    outer = inner + width
    for i in 0..count {
      (from, to) = (F64(i) / F64(count), F64(i + 1) / F64(count))
      corners = [around(from, inner), around(from, outer), around(to, outer), around(to, inner)]
      stones.push(Face(corners[..], flagstone * (0.68 + 0.42 * rng.float())))
    }
  }

  stones
}

fn wall(edit rng: Rng) -> List<Face> {
  var bricks = List<Face>()
  rise = vec3(0.0, 0.0, course_height - mortar)
  for course in 0..24 {
    // The wall fades into the dark overhead.
    shade = 1.0 - F64(course) / 24.0
    for i in 0..bricks_in_a_course {
      start = F64(i) + F64(course) / 2.0
      height = F64(course) * course_height
      left = around((start + 0.94) / F64(bricks_in_a_course), room_radius, height: height)
      right = around(start / F64(bricks_in_a_course), room_radius, height: height)
      color = brick * shade * (0.7 + 0.4 * rng.float())
      bricks.push(Face([left, right, right + rise, left + rise], color))
    }
  }

  bricks
}

fn barrel(foot: Vector) -> List<Face> {
  top = foot + vec3(0.0, 0.0, 1.05)
  staves = [
    (0.0, 0.34), (0.2, 0.41), (0.26, 0.42), (0.5, 0.45), (0.74, 0.42), (0.8, 0.41), (1.0, 0.34),
    (1.0, 0.0),
  ]
  var faces = List<Face>()
  for i in 0..staves.size - 1 {
    is_hoop = i == 1 or i == 4
    faces.append(turned(foot, top, staves[i..i + 2], if is_hoop { iron } else { oak }, sides: 14))
  }

  faces
}

// Three poles over the hole, and the rope that hangs from them.
fn tripod() -> List<Face> {
  apex = vec3(0.2, 0.3, 2.1)
  var faces = pole(apex, vec3(0.3, 0.4, -6.0), 0.012, rope_red)
  for share in [0.27, 0.58, 0.94] { faces.append(pole(apex, around(share, 1.2), 0.04, oak)) }
  faces
}

// A pole comes in short lengths, so that each is lit and sorted by its own distance.
fn pole(from: Vector, to: Vector, radius: F64, color: faces.Color) -> List<Face> {
  lengths = ((to - from).length() / 0.2).to_int_clamped(1, 100)
  turned(from, to, List.filled_by(lengths + 1, i => (F64(i) / F64(lengths), radius)), color)
}

fn lantern() -> List<Face> {
  top = lantern_at + vec3(0.0, 0.0, 0.42)
  turned(lantern_at, top, [(0.0, 0.11), (0.2, 0.1), (0.2, 0.0)], iron)
    + turned(
      lantern_at,
      top,
      [(0.2, 0.07), (0.45, 0.1), (0.75, 0.06)],
      vec3(0.9, 0.5, 0.28),
      glow: 1.0,
    )
    + turned(lantern_at, top, [(0.75, 0.11), (1.0, 0.0)], iron)
}
