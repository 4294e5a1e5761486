// The center line of a cave, and the rule that it never cuts through itself. Lengths here are whole
// millimeters, so that the rule is exact and can be proved.
import vectors { Vec3, vec3 }

// The distance from one station to the next.
pub const stride = 300

// No wall is further than this from the center line.
pub const reach = 1800

// Stations that are at most this many strides apart belong to the same stretch of passage.
pub const same_stretch = 18

// Different stretches keep this far apart, which leaves rock between their walls.
const clearance = 2 * reach + 600

// Rounding a station to millimeters makes a stride a little longer or shorter.
const stride_slack = 3

// The most that a stride may differ from the one before. It keeps the radius of every bend over
// 2.2 m. That's more than `reach`, so the inner wall of a bend can't fold over.
const sharpest_swerve = 40

// A place on the center line. The origin is the hole in the cellar floor, and z is up.
pub data Station { x: Int, y: Int, z: Int }

pub const entrance = Station { x: 0, y: 0, z: 0 }

pub fn Station.in_meters(self) -> Vec3<F64> { vec3(F64(@x), F64(@y), F64(@z)) / 1000.0 }

fn square(n: Int) -> Int { n * n }

pub fn gap_squared(a: Station, b: Station) -> Int {
  square(a.x - b.x) + square(a.y - b.y) + square(a.z - b.z)
}

fn is_stride(from: Station, to: Station) -> Bool {
  square(stride - stride_slack) <= gap_squared(from, to) <= square(stride + stride_slack)
}

fn is_gentle(a: Station, b: Station, c: Station) -> Bool {
  straight_on = Station { x: 2 * b.x - a.x, y: 2 * b.y - a.y, z: 2 * b.z - a.z }
  gap_squared(straight_on, c) <= square(sharpest_swerve)
}

fn are_clear(a: Station, b: Station) -> Bool { gap_squared(a, b) >= square(clearance) }

pub type Passage { pub readonly stations: List<Station> }
  claim @stations.size >= 1 and @stations[0] == entrance
  // It has no jumps and no kinks.
  claim every i in 1..@stations.size { is_stride(@stations[i - 1], @stations[i]) }
  claim every i in 2..@stations.size { is_gentle(@stations[i - 2], @stations[i - 1], @stations[i]) }
  // It keeps away from every earlier stretch.
  claim every later in 0..@stations.size {
    every earlier in 0..later - same_stretch { are_clear(@stations[earlier], @stations[later]) }
  }
  // Once it has left the cellar, it stays well below the floor.
  claim every i in same_stretch..@stations.size { @stations[i].z <= -clearance }

pub fn Passage.new() -> Passage { Passage { stations: [entrance] } }

// Adds a station if the rules allow it, and returns whether they did.
pub fn Passage.extend(edit self, next: Station) -> Bool {
  claim result == (old self).has_room_for(next)
  claim if result { @stations == old @stations + [next] } else { identical(self, old self) }

  if not @has_room_for(next) { return false }
  @stations.push(next)
  true
}

fn Passage.has_room_for(self, next: Station) -> Bool {
  count = @stations.size
  is_stride(@stations[count - 1], next)
    and (count < 2 or is_gentle(@stations[count - 2], @stations[count - 1], next))
    and (count < same_stretch or next.z <= -clearance)
    and @stations[..max(count - same_stretch, 0)].all(earlier => are_clear(earlier, next))
}

// These two proofs give their own figures, so that a slip in a limit above can't loosen them too.
pub proof fn keeps_its_shape(passage: Passage, earlier: Int, later: Int) {
  require 0 <= earlier < later < passage.stations.size

  spec a = passage.stations[earlier]
  spec b = passage.stations[later]
  claim if later == earlier + 1 { is_within(a, 303, b) and not is_within(a, 296, b) }
  claim if later == earlier + 2 { swerves_within(40, a, passage.stations[earlier + 1], b) }
  claim if later > earlier + 18 { not is_within(a, 4199, b) }
}

// The harm to rule out is a spot that two stretches both hollow out. Walls keep within 1.8 m of a
// station, and 200 mm more covers those between one station and the next.
pub proof fn no_spot_is_in_two_stretches(
  passage: Passage,
  earlier: Int,
  later: Int,
  spot: Station,
) {
  require 0 <= earlier and earlier + 18 < later < passage.stations.size
  claim not is_within(spot, 2000, passage.stations[earlier])
    or not is_within(spot, 2000, passage.stations[later])

  (a, b) = (passage.stations[earlier], passage.stations[later])
  prove are_clear(a, b)
  proof detour_is_no_shorter(a.x, spot.x, b.x)
  proof detour_is_no_shorter(a.y, spot.y, b.y)
  proof detour_is_no_shorter(a.z, spot.z, b.z)
}

proof fn detour_is_no_shorter(from: Int, via: Int, to: Int) {
  claim (from - to) * (from - to) <= 2 * ((via - from) * (via - from) + (via - to) * (via - to))
}

spec fn is_within(spot: Station, distance: Int, of: Station) -> Bool {
  (x, y, z) = (spot.x - of.x, spot.y - of.y, spot.z - of.z)
  x * x + y * y + z * z <= distance * distance
}

// The stride from b to c differs from the one before by no more than this distance.
spec fn swerves_within(distance: Int, a: Station, b: Station, c: Station) -> Bool {
  (x, y, z) = ((c.x - b.x) - (b.x - a.x), (c.y - b.y) - (b.y - a.y), (c.z - b.z) - (b.z - a.z))
  x * x + y * y + z * z <= distance * distance
}
