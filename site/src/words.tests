expect [-0.4, -179.6, -20.5, 90.0].map(turn)
  == ["straight ahead", "straight behind", "21° left", "90° right"]

expect [0.4, -10.0, 33.3].map(tilt) == ["level", "10° down", "33° up"]

fn missed_by(degrees_off: score.Miss, bends: Bends = 3) -> Outcome {
  exact = Mark { degrees_off: 0, guessed_meters: 9, true_meters: 9 }
  Outcome { bends, marks: [Mark { ..exact, degrees_off }, exact], tendency: steady(100) }
}

fn steady(percent: tendency.Percent) -> Tendency { Tendency { percent, explains_arrows: true } }

expect verdict(missed_by(10)) == "Dead on."
expect verdict(missed_by(30)) == "Well pointed."
expect verdict(missed_by(31)) == "Not quite."
expect verdict(missed_by(61)) == "The cave turned you around."
expect next_route(missed_by(0, bends: 11), 12).ends_with("The next route has 12 bends.")
expect next_route(missed_by(0, bends: 12), 12).ends_with("No cave is longer than this one.")
expect habit(steady(94)) == "You underestimated the turns."
expect habit(steady(106)) == "You exaggerated the turns."
expect habit_detail(steady(80)).starts_with("You pointed as if a 90° bend were 72°.")
