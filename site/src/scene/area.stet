// Boxes on the canvas.
import vectors { vec2 }
import ./camera { Pixel }

// An upright box, from its top left corner to its bottom right.
pub data Area { low: Pixel, high: Pixel }

pub fn Area.grown(self, by: F64) -> Area {
  Area { low: @low - vec2(by, by), high: @high + vec2(by, by) }
}

pub fn Area.overlaps(self, other: Area) -> Bool {
  @low.x < other.high.x
    and other.low.x < @high.x
    and @low.y < other.high.y
    and other.low.y < @high.y
}

pub fn Area.holds(self, other: Area) -> Bool {
  @low.x <= other.low.x
    and other.high.x <= @high.x
    and @low.y <= other.low.y
    and other.high.y <= @high.y
}

pub fn Area.gap_to(self, pixel: Pixel) -> F64 { (pixel.max(@low).min(@high) - pixel).length() }
