// The flat faces that everything solid is made of.
import vectors { Vec3, vec3 }
import ../rules/aim { Vector }

// Red, green and blue, each from 0 to 1.
pub type Color = Vec3<F64>

// `glow` is the light that a face has without the caver's lamp.
pub data Face { corners: List<Vector>, center: Vector, normal: Vector, color: Color, glow: F64 }

// A face shows only from the side where its corners run counterclockwise.
pub fn Face.new(take corners: List<Vector>, color: Color, glow: F64 = 0.0) -> Face {
  var total = vec3(0.0, 0.0, 0.0)
  for corner in corners { total = total + corner }
  center = total / F64(corners.size)
  normal = (corners[1] - corners[0]).cross(corners[2] - corners[0]).normalize_or_zero()
  Face { corners, center, normal, color, glow }
}
