// How the page puts its numbers into words.

pub fn turn(degrees: F64) -> Text {
  match whole(degrees) {
    0 => "straight ahead"
    180 | -180 => "straight behind"
    angle if angle < 0 => "{-angle}° left"
    angle => "{angle}° right"
  }
}

pub fn tilt(degrees: F64) -> Text {
  match whole(degrees) {
    0 => "level"
    angle if angle < 0 => "{-angle}° down"
    angle => "{angle}° up"
  }
}

pub fn whole(degrees: F64) -> Int { degrees.round().to_int_clamped() }
