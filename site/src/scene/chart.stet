// What the transparent cave shows for a halt, and where to stand to see all of it.
import vectors { vec3 }
import ../rules/aim { Aim, Vector }
import ../rules/survey
import ../rules/tendency
import ../rules/trip { Halt }
import ./camera { Pixel, Pose }

// `caver` is where the guess was made, and `arrow_tip` is the place that was guessed.
pub data Chart { caver: Vector, arrow_tip: Vector, imagined: List<Vector> }

pub fn Chart.new(halt: Halt, percent: F64) -> Chart {
  caver = halt.route[halt.route.size - 1].in_meters()
  pointed = halt.guess.aim.turned(survey.facing(halt.route)).vector()
  Chart {
    caver,
    arrow_tip: caver + pointed * F64(halt.guess.meters),
    imagined: tendency.imagined(halt.route, percent),
  }
}

// A ball that holds the route and the charts of all its halts.
pub data Bounds { center: Vector, radius: F64, bottom: F64 }

pub fn Bounds.new(halts: [Halt], percent: F64) -> Bounds {
  var places: List<Vector> = [vec3(0.0, 0.0, house_height)]
  for halt in halts {
    chart = Chart(halt, percent)
    places.extend([chart.arrow_tip, chart.imagined[0] + vec3(0.0, 0.0, house_height)])
    places.append(chart.imagined + halt.route.map(station => station.in_meters()))
  }

  var low = places[0], high = places[0]
  for place in places { (low, high) = (low.min(place), high.max(place)) }
  center = low.mix(high, 0.5)
  var radius = 0.0
  for place in places { radius = max(radius, (place - center).length()) }
  Bounds { center, radius: radius + 1.5, bottom: low.z - 3.0 }
}

pub const house_height = 5.0

// The way that the player has turned and zoomed the transparent cave.
pub data Orbit { aim: Aim, zoom: F64 = 1.0 }

pub fn Orbit.pose(self, bounds: Bounds, size: Pixel) -> Pose {
  lens = 1.5
  half_view = (min(size.x, size.y) / 2.0).atan2(lens * (size.x * size.y).sqrt())
  distance = bounds.radius / half_view.sin()
  Pose { eye: bounds.center - @aim.vector() * distance, aim: @aim, lens: lens * @zoom }
}
