// Measurements of a route, which is the stations from the cellar to wherever the caver stands.
import ./aim { Aim, Vector }
import ./passage { Station }
import ./score { Fix }

// The heading of the last stride. In the shaft, where strides go straight down, it's 0.
pub fn facing(route: [Station]) -> F64 {
  [.., before, last] = route else return 0.0
  Aim.along(last.in_meters() - before.in_meters()).turn
}

// How far the route has turned to the right since one of its stations. It's added up stride by
// stride, so that a bend of 180° keeps its side.
pub fn degrees_turned(route: [Station], since: Int) -> F64 {
  var turned = 0.0
  for i in since + 1..route.size {
    turned += aim.wrapped(facing(route[..=i]) - facing(route[..i]))
  }

  turned
}

// The straight line back to the cellar, through the rock.
pub fn way_home(route: [Station]) -> Vector {
  passage.entrance.in_meters() - route[route.size - 1].in_meters()
}

// The guess that would be exactly right.
pub fn true_fix(route: [Station]) -> Fix {
  home = way_home(route)
  Fix {
    aim: Aim.along(home).turned(-facing(route)),
    meters: home.length().round().to_int_clamped(low: 1),
  }
}

pub fn meters_traveled(route: [Station]) -> Int { ((route.size - 1) * passage.stride + 500) / 1000 }
