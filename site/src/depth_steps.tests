import ./drawing { Drawing, Stroke }
import ./helpers { depths, line, point }
import ./plate { etch }
import ./settings { Settings }

test "a depth goes to the nearest step, and a half goes away from the plate" {
  for (depth, at_two, at_five) in [
    (0, 0, 0),
    (9, 0, 0),
    (10, 20, 0),
    (24, 20, 0),
    (25, 20, 50),
    (129, 120, 150),
    (130, 140, 150),
    (400, 400, 400),
  ] {
    expect DepthStep.all.map(step => step.nearest(depth)) == [depth, at_two, at_five]
    expect DepthStep.all.map(step => step.nearest(-depth)) == [-depth, -at_two, -at_five]
  }
}

test "a line's arcs take the nearest step as their radius, and still pass through its points" {
  for (depth, step, stepped) in [
    (130, DepthStep.exact, 130),
    (130, :two_mm, 140),
    (-130, :two_mm, -140),
    (130, :five_mm, 150),
    (-24, :five_mm, 1),
  ] {
    wire = line(point(400, 600), point(1200, 600), depth)
    plate = etch(Drawing { strokes: [wire] }, Settings(:by_hand, step))
    expect depths(plate) == List.filled(21, stepped)
    expect plate.arcs.map(arc => arc.place_at(0.0)).sorted_by(it => it.nearest_point().x)
      == List.filled_by(21, i => point(400 + 40 * i, 600).vector())
  }
}

test "a leaning line becomes a staircase, with nicks where it meets the surface" {
  ramp = Stroke { ..line(point(200, 600), point(1400, 600), depth: 0), lean_across: 20 }
  expect depths(etch(Drawing { strokes: [ramp] }, Settings(:by_hand, :five_mm)))
    == [(-100, 6), (-50, 6), (1, 7), (50, 6), (100, 6)].flat_map(it => List.filled(it.1, it.0))
}
