import ./helpers { box, drawn, line, point, scribbles }
import ./shapes

fn corners(stroke: Stroke) -> List<Point> {
  sample(stroke, :medium).filter(it => it.is_corner).map(it => it.at)
}

test "a line is sampled evenly from one end to the other" {
  samples = sample(line(point(100, 50), point(200, 50), depth: -80), :medium)
  expect samples.map(it => it.at.x) == [100, 120, 140, 160, 180, 200]
  expect samples.map(it => it.is_corner) == [true, false, false, false, false, true]
  expect samples.all(it => it.depth == -80 and it.at.y == 50)
}

test "the three details put a point every 1.2, 2 and 4 mm" {
  stroke = line(point(0, 50), point(1200, 50))
  expect Detail.all.map(detail => sample(stroke, detail).size) == [101, 61, 31]
}

test "a box has four corners, and its first point isn't sampled twice" {
  stroke = box(100, 100, 200, 160)
  expect corners(stroke) == stroke.points
  expect sample(stroke, :medium).size == 16
}

test "a gentle bend isn't a corner, and a sharp one is" {
  stroke = Stroke {
    name: "Bends",
    points: [point(0, 0), point(100, 0), point(200, 50), point(200, 200)],
  }

  expect corners(stroke) == [point(0, 0), point(200, 50), point(200, 200)]
}

test "a turn of 34° isn't a corner, and one of 36° is" {
  for (rise, count) in [(675, 2), (727, 3)] {
    bend = Stroke { name: "Bend", points: [point(0, 0), point(500, 0), point(1500, rise)] }
    expect corners(bend).size == count
  }
}

test "a box that's dragged out flat has a corner at each end" {
  ends: List<Point> = [point(100, 50), point(300, 50)]
  flat = drawn(:box, ends)
  expect ends.all(end => corners(flat).has(end))
}

test "a point that's repeated neither hides a corner nor makes one" {
  (bend, middle) = (point(200, 0), point(100, 0))
  points: List<Point> = [point(0, 0), middle, middle, bend, bend, point(200, 200)]
  expect corners(Stroke { name: "Stutter", points }).has(bend)
  expect not corners(Stroke { name: "Stutter", points }).has(middle)
}

test "a dot is one corner" {
  expect corners(Stroke { name: "Dot", points: [point(5, 5)] }) == [point(5, 5)]
}

test "a point at the plate's own depth still gets a radius" {
  stroke = Stroke { ..line(point(100, 50), point(180, 50), depth: 0), lean_across: 50 }
  expect sample(stroke, :medium).map(it => it.depth) == [-20, -10, 1, 10, 20]
}

test "samples lie on their stroke, and leave no long gap" (stroke: Stroke, detail: Detail) {
  path = stroke.path().map(it => it.vector())
  places = sample(stroke, detail).map(it => it.at.vector())
  for place in places {
    var nearest = (place - path[0]).length()
    for i in 1..path.size {
      nearest = min(nearest, place.distance_to_segment(path[i - 1], path[i]))
    }

    expect nearest < 0.71
  }

  for i in 1..places.size {
    expect (places[i] - places[i - 1]).length() < 1.5 * F64(detail.spacing) + 1.5
  }
}

// The model drops repeated points first, and then compares the headings of a point's two sides.
fn corners_by_heading(stroke: Stroke) -> List<Point> {
  is_loop = stroke.points.size >= 3 and (stroke.is_closed or stroke.is_solid)
  var points = List<Point>()
  for at in stroke.points {
    if points.last() != at { points.push(at) }
  }

  if is_loop and points.size > 1 and points.first() == points.last() { _ = points.pop() }
  var found = List<Point>()
  for i, at in points {
    (before, after) = (points[(i - 1).floor_mod(points.size)], points[(i + 1) % points.size])
    turn = (heading(at, after) - heading(before, at)).abs()
    is_end = points.size == 1 or (not is_loop and (i == 0 or i == points.size - 1))
    if is_end or 35.0 < turn < 325.0 { found.push(at) }
  }

  found
}

fn heading(from: Point, to: Point) -> F64 {
  F64(to.y - from.y).atan2(F64(to.x - from.x)).to_degrees()
}

test "a stroke's corners are where its heading changes" (stroke: Stroke, seed: u64) {
  for tried in [stroke] + scribbles(seed, 1, 8) {
    expect Set.of(corners(tried)) == Set.of(corners_by_heading(tried))
  }
}

test "a long stroke is sampled all the way, at the depth of its pane" (seed: u64) {
  stroke = scribbles(seed, 1, 400)[0]
  (path, pane, samples) = (stroke.path(), stroke.pane(), sample(stroke, :by_hand))
  places = samples.map(it => it.at.vector()) + [path[path.size - 1].vector()]
  expect places[0] == path[0].vector()
  for i in 1..places.size { expect (places[i] - places[i - 1]).length() < 61.5 }
  expect samples.all(it => (F64(it.depth) - pane.depth_at(it.at.vector())).abs() <= 1.5)

  // Each stretch between corners gains or loses less than one point to rounding.
  var length = 0.0
  for i in 1..path.size { length += (path[i].vector() - path[i - 1].vector()).length() }
  expect (F64(samples.size) - length / 40.0).abs() <= F64(samples.count(it => it.is_corner) + 1)
}

test "a curve with the most points and no bend is sampled from end to end" {
  stroke = Stroke { name: "Curve", points: List.filled_by(400, i => point(4 * i, 50)) }
  expect sample(stroke, :fine).map(it => it.at.x) == List.filled_by(134, i => 12 * i)
}

test "a spiral that's meters long, with no corner on the way, is evenly sampled" {
  middle = Vector { x: 800.0, y: 600.0 }
  points = List.filled_by(400, i => {
    shapes.around(middle, F64(190 + i), F64(190 + i), F64(i) / 20.0).nearest_point()
  })

  places = sample(Stroke { name: "Spiral", points }, :fine).map(it => it.at.vector())
  expect places.size > 4000 and places.last() == points[399].vector()
  for i in 1..places.size {
    expect (places[i] - places[i - 1]).length().is_near(12.0, 1.6)
  }
}

test "a ring that leans as far as it can still has no radius over 40 mm" {
  for size in 100..=400 {
    for depth in [-300, 300] {
      ring = drawn(:ring, [point(500, 400), point(500 + size, 400 + size)])
      leaning = Stroke { ..ring, depth, lean_across: 100, lean_down: 100 }
      expect sample(leaning, :fine).all(it => it.depth.abs() <= 400)
    }
  }
}
