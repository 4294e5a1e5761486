expect [-0.4, -179.6, -20.5, 90.0].map(turn)
  == ["straight ahead", "straight behind", "21° left", "90° right"]

expect [0.4, -10.0, 33.3].map(tilt) == ["level", "10° down", "33° up"]
