// All that there is to see in a cave, worked out once before the trip.
import random
import ../rules/cave { Cave, foot_of_shaft }
import ./cellar
import ./faces { Face }
import ./formations
import ./walls { Ring }

// The lamp shows nothing beyond this many strides along the passage.
const strides_in_sight = 42

// `sections` has the faces that belong to each stride.
pub data Scenery { rings: List<Ring>, sections: List<List<Face>> }

pub fn Scenery.new(cave: Cave) -> Scenery {
  var rng = random.new(cave.seed)
  rings = walls.rings(cave)
  var sections = List<List<Face>>()
  for i in 0..rings.size - 1 {
    var faces = walls.band(edit rng, rings[i], rings[i + 1])
    if i == 0 { faces.append(cellar.room()) }
    if i > foot_of_shaft { faces.append(formations.grow(edit rng, rings[i])) }
    sections.push(faces)
  }

  Scenery { rings, sections }
}

pub fn Scenery.around(self, station: Int) -> [List<Face>] {
  @sections[max(station - strides_in_sight, 0)..min(station + strides_in_sight, @sections.size)]
}
