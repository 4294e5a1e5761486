// Counts a route's bends from its stations alone. It uses whole millimeters and no angles, so that
// a cave can have a claim about the count.
import ./passage { Station }

// A bend is a run of stations at which the route turns. It counts once the route has straightened.
pub fn count_bends(route: [Station]) -> Int {
  claim result == range_list(3, route.size).count(end => ends_bend(route, end))

  var bends = 0
  for end in 3..route.size {
    if turns(route[end - 3], route[end - 2], route[end - 1])
        and not turns(route[end - 2], route[end - 1], route[end]) {
      bends += 1
    }
  }

  bends
}

fn turns(from: Station, at: Station, to: Station) -> Bool {
  (in_x, in_y, out_x, out_y) = (at.x - from.x, at.y - from.y, to.x - at.x, to.y - at.y)
  (in_x * out_y - in_y * out_x).abs() * 30 > in_x * out_x + in_y * out_y
}

spec fn ends_bend(route: [Station], end: Int) -> Bool {
  veers(route, end - 1) and not veers(route, end)
}

// Seen from above, the stride to this station goes over 1 to the side for each 30 that it goes on
// the way of the stride before. That's about 2°.
spec fn veers(route: [Station], station: Int) -> Bool {
  if not 2 <= station < route.size { return false }
  (a, b, c) = (route[station - 2], route[station - 1], route[station])
  onward = (b.x - a.x) * (c.x - b.x) + (b.y - a.y) * (c.y - b.y)
  leftward = (b.x - a.x) * (c.y - b.y) - (b.y - a.y) * (c.x - b.x)
  30 * leftward > onward or -30 * leftward > onward
}
