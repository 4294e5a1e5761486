// Where a name is written on the canvas. Its spot is the middle of its baseline.
import vectors { vec2 }
import ./area { Area }
import ./camera { Pixel }

// How far the letters reach above and below their baseline, in pixels.
const ascent = 11.0
const descent = 4.0

// This is room for the letters' dark edge, and `margin` adds a thick line or a halt's dot.
const edge = 3.0
const margin = 8.5

// A name stands this many pixels from its place, and never further than `reach`.
const gaps = [10.0, 14.0, 19.0]
const reach = 20.0

// A halt's name has to be nearer to its own dot than to any other, and should be clearly nearer.
const least_lead = 1.0
const clear_lead = 12.0

// `place` is where the thing that it names is drawn. If that's a halt, `halt` says which dot it is.
pub data Name { place: Pixel, half_width: F64, halt: Int? = none, is_below: Bool = false }

fn Name.letters(self, spot: Pixel) -> Area {
  Area { low: spot - vec2(@half_width, ascent), high: spot + vec2(@half_width, descent) }
}

// No name may cover a halt's dot or the line `kept_clear`, or lie under a part of the page that's
// `hidden`. `taken` has the letters of the names so far.
pub data Sheet {
  size: Pixel,
  dots: List<Pixel> = [],
  kept_clear: List<Pixel> = [],
  hidden: List<Area> = [],
  taken: List<Area> = [],
}

// A name goes beside its place, on the first side that has room. If none has, or the place can't be
// seen, it's left out.
pub fn Sheet.add(edit self, name: Name) -> Pixel? {
  claim if result is some(spot) {
    (old self).has_room(name, name.letters(spot))
      and identical(self, Sheet { ..old self, taken: old @taken + [name.letters(spot)] })
  } else {
    identical(self, old self)
  }

  if not @shows(Area { low: name.place, high: name.place }) { return none }
  var best: Pixel? = none, best_lead = 0.0
  for spot in @spots_round(name) {
    invariant if best is some(found) { @has_room(name, name.letters(found)) }

    letters = name.letters(spot)
    if not @has_room(name, letters) { continue }
    lead = @dots_lead(name, letters)
    if lead > best_lead { (best, best_lead) = (spot, lead) }
    if lead >= clear_lead { break }
  }

  @taken.push(name.letters(try best))
  best
}

// Which way a name's middle is from its place, in halves of its width and height. At 1 or -1, it's
// all to one side.
const sides = [
  (0.0, -1.0), (0.0, 1.0), (1.0, 0.0), (-1.0, 0.0),
  (0.5, -1.0), (-0.5, -1.0), (0.5, 1.0), (-0.5, 1.0),
  (0.9, -1.0), (-0.9, -1.0), (0.9, 1.0), (-0.9, 1.0),
  (1.0, -0.9), (-1.0, -0.9), (1.0, 0.9), (-1.0, 0.9),
  (1.0, -1.0), (-1.0, -1.0), (1.0, 1.0), (-1.0, 1.0),
]

// The best come first. One that would leave the canvas at the side slides back in.
fn Sheet.spots_round(self, name: Name) -> List<Pixel> {
  half = vec2(name.half_width, (ascent + descent) / 2.0)
  var spots = List<Pixel>()
  for gap in gaps {
    for (x, y) in sides {
      side = vec2(x, if name.is_below { -y } else { y })
      middle =
        name.place + side.times(half) + side.map(part => part.trunc()).normalize_or_zero() * gap
      in_view = max(min(middle.x, @size.x - half.x - edge), half.x + edge)
      spots.push(vec2(in_view, middle.y + (ascent - descent) / 2.0))
    }
  }

  spots
}

fn Sheet.has_room(self, name: Name, letters: Area) -> Bool {
  letters.gap_to(name.place) <= reach
    and @shows(letters.grown(edge))
    and not @taken.any(other => other.grown(edge).overlaps(letters.grown(edge)))
    and @dots.all(dot => letters.gap_to(dot) >= margin)
    and @dots_lead(name, letters) >= least_lead
    and not @meets_line(letters.grown(margin))
}

fn Sheet.shows(self, area: Area) -> Bool {
  Area { low: vec2(0.0, 0.0), high: @size }.holds(area)
    and not @hidden.any(part => part.overlaps(area))
}

// How much nearer a halt's name is to its own dot than to any other, going by the letters' edge or
// by their middle, whichever is less.
fn Sheet.dots_lead(self, name: Name, letters: Area) -> F64 {
  var lead = F64.infinity()
  own = name.halt else return lead
  middle = letters.low.mix(letters.high, 0.5)
  for i, dot in @dots {
    if i == own { continue }
    by_edge = letters.gap_to(dot) - letters.gap_to(name.place)
    by_middle = (middle - dot).length() - (middle - name.place).length()
    lead = min(lead, min(by_edge, by_middle))
  }

  lead
}

fn Sheet.meets_line(self, area: Area) -> Bool {
  for i in 1..@kept_clear.size {
    (from, to) = (@kept_clear[i - 1], @kept_clear[i])
    if area.overlaps(Area { low: from.min(to), high: from.max(to) }) { return true }
  }

  false
}
