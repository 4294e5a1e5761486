// The flat faces that everything solid is made of.
import math { tau }
import vectors { Vec3, vec3 }
import ../rules/aim { Aim, Vector }
import ./camera { Axes }

// Red, green and blue, each from 0 to 1.
pub type Color = Vec3<F64>

// `glow` is the light that a face has without the caver's lamp.
pub data Face { corners: List<Vector>, center: Vector, normal: Vector, color: Color, glow: F64 }

// A face shows only from the side where its corners run counterclockwise.
pub fn Face.new(take corners: List<Vector>, color: Color, glow: F64 = 0.0) -> Face {
  var total = vec3(0.0, 0.0, 0.0)
  for corner in corners { total = total + corner }
  center = total / F64(corners.size)
  normal = (corners[1] - corners[0]).cross(corners[2] - corners[0]).normalize_or_zero()
  Face { corners, center, normal, color, glow }
}

// A round solid, as if turned on a lathe. Each step of the profile is a share of the way from
// `from` to `to`, and the radius there.
pub fn turned(
  from: Vector,
  to: Vector,
  profile: [(F64, F64)],
  color: Color,
  sides: Int = 6,
  glow: F64 = 0.0,
) -> List<Face> {
  axes = Axes(Aim.along(to - from))
  spokes = List.filled_by(sides + 1, side => axes.spoke(F64(side) / F64(sides) * tau))

  // A tip keeps a little width, since a face needs three different corners to have a normal.
  hoops = profile.map(((share, radius)) => {
    spokes.map(spoke => from.mix(to, share) + spoke * max(radius, 0.001))
  })

  var faces = List<Face>()
  for i in 1..hoops.size {
    (low, high) = (hoops[i - 1], hoops[i])
    for side in 0..sides {
      faces.push(Face([low[side], high[side], high[side + 1], low[side + 1]], color, glow: glow))
    }
  }

  faces
}
