test "a depth goes to the nearest step, and a half goes away from the plate" {
  for (depth, at_two, at_five) in [
    (0, 0, 0),
    (9, 0, 0),
    (10, 20, 0),
    (24, 20, 0),
    (25, 20, 50),
    (129, 120, 150),
    (130, 140, 150),
    (400, 400, 400),
  ] {
    expect DepthStep.all.map(step => step.nearest(depth)) == [depth, at_two, at_five]
    expect DepthStep.all.map(step => step.nearest(-depth)) == [-depth, -at_two, -at_five]
  }
}
