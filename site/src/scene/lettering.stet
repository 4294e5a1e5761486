// Where a name is written on the canvas. Its spot is the middle of its baseline.
import vectors { vec2 }
import ./camera { Pixel }

// How far the letters reach above and below their baseline, in pixels.
const ascent = 11.0
const descent = 4.0

// This is room for the letters' dark edge, and for a thick line or a halt's dot.
const margin = 8.0

// `place` is where the thing that it names is drawn.
pub data Name { place: Pixel, half_width: F64, is_below: Bool = false }

// `taken` has the spots of the names so far, and no name should cover the line `kept_clear`.
pub data Sheet { size: Pixel, kept_clear: List<Pixel>, taken: List<Pixel> = [] }

// A name goes by its place, or higher if an earlier one is in the way. If it would then cover the
// line or leave the canvas, it takes the nearest free spot on any side. If there's none, it's
// left out.
pub fn Sheet.add(edit self, name: Name) -> Pixel? {
  var spot = @kept_in_view(name, name.place + vec2(0.0, if name.is_below { 22.0 } else { -14.0 }))
  while @is_taken(spot) { spot.y -= 2.0 }
  if not @is_free(name, spot) { spot = try @nearest_free(name) }
  @taken.push(spot)
  spot
}

const sides = [(0, -1), (0, 1), (1, 0), (-1, 0), (1, -1), (-1, -1), (1, 1), (-1, 1)]

fn Sheet.nearest_free(self, name: Name) -> Pixel? {
  for gap in 1..max(@size.x, @size.y).to_int_clamped() by 4 {
    reach = margin + F64(gap)
    for (x, y) in sides {
      middle = name.place
        + vec2(F64(x) * (name.half_width + reach), F64(y) * ((ascent + descent) / 2.0 + reach))
      spot = @kept_in_view(name, middle + vec2(0.0, (ascent - descent) / 2.0))
      if @is_free(name, spot) { return spot }
    }
  }

  none
}

// A place that's in view keeps its whole name in view.
fn Sheet.kept_in_view(self, name: Name, spot: Pixel) -> Pixel {
  var kept = spot
  if 0.0 <= name.place.x <= @size.x {
    kept.x = max(min(spot.x, @size.x - name.half_width), name.half_width)
  }

  if 0.0 <= name.place.y <= @size.y { kept.y = max(min(spot.y, @size.y - descent), ascent) }
  kept
}

fn Sheet.is_taken(self, spot: Pixel) -> Bool {
  @taken.any(other => (other.x - spot.x).abs() < 90.0 and (other.y - spot.y).abs() < 16.0)
}

fn Sheet.is_free(self, name: Name, spot: Pixel) -> Bool {
  if @is_taken(spot) or @kept_in_view(name, spot) != spot { return false }
  low = spot - vec2(name.half_width + margin, ascent + margin)
  high = spot + vec2(name.half_width + margin, descent + margin)
  for i in 1..@kept_clear.size {
    (from, to) = (@kept_clear[i - 1].min(@kept_clear[i]), @kept_clear[i - 1].max(@kept_clear[i]))
    if from.x < high.x and low.x < to.x and from.y < high.y and low.y < to.y { return false }
  }

  true
}
