import ./helpers { box, dot, line, point, scribbles, solid }

test "a flat stroke is all at one depth" {
  expect box(100, 100, 500, 300, depth: -120).depth_range() == (-120, -120)
}

test "leaning brings the right side, or the bottom, nearer" {
  across = Stroke { ..box(100, 100, 500, 300), lean_across: 50 }
  expect across.pane().depth_at(Vector { x: 500.0, y: 100.0 }) == 200.0
  expect across.depth_range() == (0, 200)
  down = Stroke { ..box(100, 100, 500, 300), lean_down: 50 }
  expect down.pane().depth_at(Vector { x: 100.0, y: 300.0 }) == 150.0
}

test "a stroke leans only as far as there's room" {
  wide = Stroke { ..line(point(0, 0), point(1600, 0), depth: 300), lean_across: 100 }
  expect wide.depth_range() == (200, 400)
}

test "no stroke reaches beyond the largest radius" (stroke: Stroke) {
  (farthest, nearest) = stroke.depth_range()
  expect -400 <= farthest <= nearest <= 400
}

test "a long stroke leans as it was asked to, or else until it reaches 40 mm" (seed: u64) {
  stroke = scribbles(seed, 1, 400)[0]
  (xs, ys) = (stroke.points.map(it => F64(it.x)), stroke.points.map(it => F64(it.y)))
  pane = stroke.pane()
  expect pane.depth_at(Vector { x: middle_of(xs), y: middle_of(ys) }) == F64(stroke.depth)

  asked = Vector { x: F64(stroke.lean_across), y: F64(stroke.lean_down) } / 100.0
  reach = stroke.points.map(it => pane.depth_at(it.vector()).abs()).max() else 0.0
  expect reach < 400.001 and (pane.slope == asked or reach > 399.999)
  expect pane.slope.dot(asked).is_near(pane.slope.length() * asked.length(), 1e-9)
  expect pane.slope.length() <= asked.length()
}

fn middle_of(numbers: [F64]) -> F64 { ((numbers.min() else 0.0) + (numbers.max() else 0.0)) / 2.0 }

test "making a stroke solid closes it, unless it has no inside" {
  bend = Stroke { name: "Bend", points: [point(0, 0), point(90, 0), point(90, 90)] }
  expect bend.path().size == 3
  expect solid(bend).path().last() == point(0, 0)
  expect not solid(line(point(0, 0), point(90, 0))).is_loop()
}

test "strokes are numbered as they're added, until the plate is full" {
  var drawing = Drawing {}
  for _ in 0..100 { expect drawing.add(box(0, 0, 90, 90)) }
  expect not drawing.add(box(0, 0, 90, 90))
  expect drawing.strokes.size == 100 and drawing.strokes[99].name == "Box 100"
}

test "a stroke that's pushed against the edge keeps its shape" {
  var stroke = box(100, 100, 300, 200)
  stroke.shift(-500, 5000)
  expect stroke == box(0, 1100, 200, 1200)
}

test "a drawing that was saved before there was Favor opens with nothing favored" {
  saved = `{"strokes":[{"name":"Dot","points":[{"x":800,"y":600}],"depth":100,"lean_across":0,`
    + `"lean_down":0,"is_closed":false,"is_solid":false}]}`
  expect json.try_decode<Drawing>(saved)
    == Drawing { strokes: [Stroke { ..dot(point(800, 600)), is_favored: false }] }
}
