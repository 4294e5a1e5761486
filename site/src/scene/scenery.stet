// All that there is to see in a cave, worked out once before the trip.
import random
import ../rules/cave { Cave }
import ./faces { Face }
import ./walls { Ring }

// The lamp shows nothing beyond this many strides along the passage.
const strides_in_sight = 42

// `sections` has the faces that belong to each stride.
pub data Scenery { rings: List<Ring>, sections: List<List<Face>> }

pub fn Scenery.new(cave: Cave) -> Scenery {
  var rng = random.new(cave.seed)
  rings = walls.rings(cave)
  sections = List.filled_by(rings.size - 1, i => walls.band(edit rng, rings[i], rings[i + 1]))
  Scenery { rings, sections }
}

pub fn Scenery.around(self, station: Int) -> [List<Face>] {
  @sections[max(station - strides_in_sight, 0)..min(station + strides_in_sight, @sections.size)]
}
