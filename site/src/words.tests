expect [-0.4, -179.6, -20.5, 90.0].map(turn)
  == ["straight ahead", "straight behind", "21° left", "90° right"]

expect [0.4, -10.0, 33.3].map(tilt) == ["level", "10° down", "33° up"]

expect bends([Bend { number: 2, degrees: -180 }, Bend { number: 3, degrees: 42 }])
  == "Bend 2 was 180° left. Bend 3 was 42° right."

fn missed_by(degrees_off: score.Miss, bends: Bends = 3) -> Outcome {
  exact = Mark { degrees_off: 0, guessed_meters: 9, true_meters: 9 }
  Outcome { seed: 7, bends, marks: [Mark { ..exact, degrees_off }, exact], tendency: steady(100) }
}

fn steady(percent: tendency.Percent) -> Tendency { Tendency { percent, explains_arrows: true } }

expect verdict(missed_by(10)) == "Dead on."
expect verdict(missed_by(30)) == "Well pointed."
expect verdict(missed_by(31)) == "Not quite."
expect verdict(missed_by(61)) == "The cave turned you around."
expect next_route(missed_by(0, bends: 11), 12).ends_with("The next route has 12 bends.")
expect next_route(missed_by(0, bends: 12), 12).ends_with("No cave is longer than this one.")
expect habit(steady(94)) == "You underestimated the turns."
expect habit(steady(106)) == "You exaggerated the turns."
expect habit_detail(steady(80)).starts_with("You pointed as if a 90° bend were 72°.")
expect imagined_cellar(steady(80)) == "As you felt it"
expect imagined_cellar(Tendency { ..steady(80), is_unclear: true }) == "Nearest fit"
expect imagined_cellar(Tendency { ..steady(80), explains_arrows: false }) == "Nearest fit"

test "an unclear fit names no habit, and no felt angle" {
  unclear = Tendency { ..steady(80), is_unclear: true }
  expect habit(unclear) == "This trip doesn’t show how you feel turns."
  expect habit_detail(unclear).starts_with("Shrinking them or stretching them could both")
}

type TurnTenths = Int where -1800 <= it <= 1800
type TiltTenths = Int where -900 <= it <= 900

fn fix_of(tenths: (TurnTenths, TiltTenths)) -> score.Fix {
  score.Fix { aim: Aim { turn: F64(tenths.0) / 10.0, tilt: F64(tenths.1) / 10.0 }, meters: 1 }
}

// Reads an angle back from its words, in radians.
fn read_angle(words: Str) -> F64 {
  if words == "straight ahead" or words == "level" { return 0.0 }
  if words == "straight behind" { return 180.0.to_radians() }
  degrees = words.cut_text("°").0.to_float() else panic("not an angle")
  (if words.ends_with("left") or words.ends_with("down") { -degrees } else { degrees }).to_radians()
}

test "a miss is the angle between the two directions that the player reads" (
  pointed: (TurnTenths, TiltTenths),
  cellar: (TurnTenths, TiltTenths),
) {
  (guess, truth) = (fix_of(pointed), fix_of(cellar))
  across = read_angle(turn(guess.aim.turn)) - read_angle(turn(truth.aim.turn))
  (up, true_up) = (read_angle(tilt(guess.aim.tilt)), read_angle(tilt(truth.aim.tilt)))
  cosine = up.sin() * true_up.sin() + up.cos() * true_up.cos() * across.cos()
  between = cosine.clamp(-1.0, 1.0).acos().to_degrees()
  expect (F64(score.mark(guess, truth).degrees_off) - between).abs() <= 0.5
}
