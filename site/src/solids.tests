import ./helpers { box, line, point, solid }

test "only a solid stroke that has an inside is a solid" {
  strokes: List<Stroke> = [box(0, 0, 90, 90), solid(line(point(0, 0), point(90, 90)))]
  expect solids_in(Drawing { strokes }, :exact).is_empty()
  expect solids_in(Drawing { strokes: strokes + [solid(box(0, 0, 90, 90))] }, :exact).size == 1
}

test "a solid is nearer than a point that's a millimeter behind it, but not one beside it" {
  wall = Solid(solid(box(400, 400, 600, 600, depth: 100)), :exact)
  expect wall.is_nearer_than(Sample { at: point(0, 0), depth: 90 })
  expect not wall.is_nearer_than(Sample { at: point(500, 500), depth: 100 })
  expect not wall.is_nearer_than(Sample { at: point(500, 500), depth: 110 })
}

test "a solid has to be more than half a millimeter nearer to hide a point" {
  wall = Solid(solid(box(400, 400, 600, 600, depth: 100)), :exact)
  expect wall.is_nearer_than(Sample { at: point(500, 500), depth: 94 })
  expect not wall.is_nearer_than(Sample { at: point(500, 500), depth: 95 })
}

test "a solid slides over a farther point as the candle moves" {
  // They're 20 mm apart in depth and 10 mm across, and the sine of 30° is a half.
  wall = Solid(solid(box(400, 400, 600, 600, depth: 100)), :exact)
  beside = Sample { at: point(299, 500), depth: -100 }
  expect not wall.covers(beside, 30) and wall.covers(beside, 31)
  expect not wall.covers(beside, -40)
}

test "no solid is nearer than its own outline" (stroke: Stroke) {
  own = Solid(solid(stroke), :exact)
  expect not sampling.sample(solid(stroke), :by_hand).any(sample => own.is_nearer_than(sample))
}

test "the steepest pane never turns edge-on" {
  for notch in -40..=40 {
    slide = light.slide_at(notch)
    expect slide.x.abs() + slide.y.abs() < 0.9
  }
}
