import ../rules/aim { Aim }
import ../rules/cave
import ../rules/score { Fix }
import ../rules/trip { Halt }
import ./camera { Camera }
import ./chart { Bounds, Orbit }

const halt = Name { place: vec2(100.0, 100.0), half_width: 20.0 }

fn sheet_with(line: List<Pixel>) -> Sheet { Sheet { size: vec2(200.0, 200.0), kept_clear: line } }

test "a name goes over its place, and the next one under it" {
  var sheet = sheet_with([])
  expect [sheet.add(halt), sheet.add(halt)] == [some(vec2(100.0, 86.0)), some(vec2(100.0, 121.0))]
}

test "a name goes under its place if the line comes from above, however long its strides" {
  var sheet = sheet_with([vec2(100.0, 0.0), halt.place])
  expect sheet.add(halt) == vec2(100.0, 121.0)
}

test "with no room over its place, a name goes under it, and the next one beside it" {
  var sheet = sheet_with([])
  high = Name { ..halt, place: vec2(100.0, 20.0) }
  expect [sheet.add(high), sheet.add(high)] == [some(vec2(100.0, 41.0)), some(vec2(130.0, 16.75))]
}

test "a name is left out of a map that has no room for it" {
  var sheet = Sheet { size: vec2(160.0, 160.0), kept_clear: [vec2(41.0, 121.0), vec2(80.0, 61.0)] }
  places = [vec2(41.0, 121.0), vec2(0.0, 0.0), vec2(0.0, 30.0), vec2(0.0, 17.0), vec2(0.0, 17.0)]
  spots = places.map(place => sheet.add(Name { place, half_width: 45.0 }))
  expect spots[..3].all(spot => spot is not none) and spots[4] is none
}

// Searches every pixel round a place for a spot where a name would have a few pixels to spare.
fn has_ample_room(sheet: Sheet, place: Pixel) -> Bool {
  for y in -24..=24 {
    for x in -44..=44 {
      middle = place + vec2(F64(x), F64(y))
      letters = Area { low: middle - vec2(27.0, 7.5), high: middle + vec2(27.0, 7.5) }
      roomy = letters.grown(14.0)
      if 10.0 <= letters.gap_to(place) <= 16.0
          and Area { low: vec2(6.0, 6.0), high: sheet.size - vec2(6.0, 6.0) }.holds(letters)
          and not sheet.taken.any(other => other.overlaps(roomy))
          and sheet.kept_clear.all(at => roomy.gap_to(at) > 0.0) {
        return true
      }
    }
  }

  false
}

test "on the smallest map, a halt or the cellar goes unnamed only for want of room" (
  seed: u32,
  turn: u8,
) {
  set_time_limit(120s)
  dug = cave.dig(seed, 2 + seed % 3)
  route = dug.passage.stations[..=dug.leg_ends[dug.leg_ends.size - 1]]
  bounds = Bounds([Halt { route, guess: Fix { aim: Aim {}, meters: 1 } }], 100.0)
  size = vec2(160.0, 144.0)
  viewer =
    Camera(Orbit { aim: Aim { turn: F64(turn) * 1.4, tilt: -55.0 } }.pose(bounds, size), size)
  pixels = route.map(station => viewer.project(station.in_meters()))
  roof = viewer.project(vectors.vec3(0.0, 0.0, chart.house_height))
  for i, end in dug.leg_ends {
    var sheet = Sheet { size, kept_clear: pixels[([0] + dug.leg_ends)[i]..=end] }
    for place in [pixels[end], roof] {
      if sheet.add(Name { place, half_width: 27.0 }) is none {
        expect not has_ample_room(sheet, place)
      }
    }
  }
}

test "on a small map, names stay in view, and clear of a stretch that winds any way" (
  places: [(u8, u8); 4],
  turns: [u8; 6],
) {
  pixels = places.map(((x, y)) => vec2(F64(x % 160), F64(y % 160)))
  var line: List<Pixel> = [pixels[0]]
  for turn in turns {
    way = Aim { turn: F64(turn) * 1.4 }.vector()
    for _ in 0..4 { line.push(line[line.size - 1] + vec2(way.x, way.y) * 2.5) }
  }

  var sheet = Sheet { size: vec2(160.0, 160.0), kept_clear: line }
  for place in pixels {
    spot = sheet.add(Name { place, half_width: 45.0 }) else continue
    expect 45.0 <= spot.x <= 115.0 and 11.0 <= spot.y <= 156.0
    expect line.all(at => (at.x - spot.x).abs() > 51.0 or not (-17.0 < at.y - spot.y < 10.0))
  }
}

test "of two halts that nearly meet, each is named on the side away from the other" {
  dots: List<Pixel> = [vec2(100.0, 104.0), vec2(100.0, 100.0)]
  var sheet = Sheet { ..sheet_with([]), dots }
  expect sheet.add(Name { ..halt, place: dots[0], halt: 0 }) == vec2(100.0, 125.0)
  expect sheet.add(Name { ..halt, halt: 1 }) == vec2(100.0, 86.0)
}

test "a halt has no name if its dot is out of sight, or in just the same place as another" {
  bar = Area { low: vec2(0.0, 0.0), high: vec2(200.0, 40.0) }
  dots: List<Pixel> = [vec2(100.0, 38.0), vec2(-2.0, 100.0), halt.place, halt.place]
  var sheet = Sheet { ..sheet_with([]), dots, hidden: [bar] }
  for i, place in dots { expect sheet.add(Name { ..halt, place, halt: i }) is none }
}

// Every pixel of a name's letters, with their dark edge.
fn pixels_of(spot: Pixel, half_width: F64) -> List<Pixel> {
  reach = half_width.to_int_clamped() + 2
  var pixels = List<Pixel>()
  for y in -13..=6 {
    for x in -reach..=reach { pixels.push(spot + vec2(F64(x), F64(y))) }
  }

  pixels
}

fn nearest_of(pixels: [Pixel], to: Pixel) -> F64 {
  pixels.map(pixel => (pixel - to).length()).min() else panic("no pixels")
}

const bar_height = 40.0

// Names each halt, and then some other places. Each name that shows is checked pixel by pixel.
fn expect_clear_names(size: Pixel, dots: [Pixel], others: [Pixel]) {
  bar = Area { low: vec2(0.0, 0.0), high: vec2(size.x, bar_height) }
  var sheet = Sheet { size, dots, hidden: [bar] }
  var written = List<List<Pixel>>()
  for i, place in dots + others {
    name = if i < dots.size {
      Name { place, half_width: 22.0, halt: i }
    } else {
      Name { place, half_width: 42.0 }
    }

    spot = sheet.add(name) else continue
    pixels = pixels_of(spot, name.half_width)
    expect nearest_of(pixels, place) <= 20.0
    expect pixels.all(at => 0.0 <= at.x <= size.x and bar_height <= at.y <= size.y)
    for earlier in written {
      (first, last) = (earlier[0], earlier[earlier.size - 1])
      expect not pixels.any(at => first.x <= at.x <= last.x and first.y <= at.y <= last.y)
    }

    // It's nearest to its own dot, whether the eye goes by its edge or by its middle.
    middle = spot - vec2(0.0, 3.5)
    for other, dot in dots {
      expect nearest_of(pixels, dot) > 5.5
      if i < dots.size and other != i {
        expect nearest_of(pixels, place) < nearest_of(pixels, dot)
        expect (middle - place).length() < (middle - dot).length()
      }
    }

    written.push(pixels)
  }
}

test "however crowded the places, each name is beside its own, and covers nothing" (
  places: [(u8, u8); 6],
  spread: u8,
) {
  pixels =
    places.map(((x, y)) => vec2(F64(x), F64(y)) * (0.2 + F64(spread) / 255.0) + vec2(-10.0, 25.0))
  expect_clear_names(vec2(220.0, 200.0), pixels[..3], pixels[3..])
}

test "no name can be taken for another halt's, however a map is turned or zoomed" (
  seed: u32,
  turn: u8,
  tilt: u8,
  zoom: u8,
) {
  set_time_limit(120s)
  dug = cave.dig(seed, 3 + seed % 5)
  route = dug.passage.stations
  bounds = Bounds([Halt { route, guess: Fix { aim: Aim {}, meters: 1 } }], 100.0)
  size = each(vec2(320.0, 250.0), vec2(460.0, 268.0))
  orbit = Orbit {
    aim: Aim { turn: F64(turn) * 1.4, tilt: -F64(tilt % 91) },
    zoom: 0.7 * 1.0068.powi(Int(zoom)),
  }

  viewer = Camera(orbit.pose(bounds, size), size)
  dots = dug.leg_ends.map(end => viewer.project(route[end].in_meters()))
  expect_clear_names(size, dots, [viewer.project(vectors.vec3(0.0, 0.0, chart.house_height))])
}
