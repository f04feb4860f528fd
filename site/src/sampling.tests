import ./helpers { box, line, point }

fn corners(stroke: Stroke) -> List<Point> {
  sample(stroke, :medium).filter(it => it.is_corner).map(it => it.at)
}

test "a line is sampled evenly from one end to the other" {
  samples = sample(line(point(100, 50), point(200, 50), depth: -80), :medium)
  expect samples.map(it => it.at.x) == [100, 120, 140, 160, 180, 200]
  expect samples.map(it => it.is_corner) == [true, false, false, false, false, true]
  expect samples.all(it => it.depth == -80 and it.at.y == 50)
}

test "a box has four corners, and its first point isn't sampled twice" {
  stroke = box(100, 100, 200, 160)
  expect corners(stroke) == stroke.points
  expect sample(stroke, :medium).size == 16
}

test "a gentle bend isn't a corner, and a sharp one is" {
  stroke = Stroke {
    name: "Bends",
    points: [point(0, 0), point(100, 0), point(200, 50), point(200, 200)],
  }

  expect corners(stroke) == [point(0, 0), point(200, 50), point(200, 200)]
}

test "a dot is one corner" {
  expect corners(Stroke { name: "Dot", points: [point(5, 5)] }) == [point(5, 5)]
}

test "a point at the plate's own depth still gets a radius" {
  stroke = Stroke { ..line(point(100, 50), point(180, 50), depth: 0), lean_across: 50 }
  expect sample(stroke, :medium).map(it => it.depth) == [-20, -10, 1, 10, 20]
}

test "samples lie on their stroke, and leave no long gap" (stroke: Stroke, detail: Detail) {
  path = stroke.path().map(it => it.vector())
  places = sample(stroke, detail).map(it => it.at.vector())
  for place in places {
    var nearest = (place - path[0]).length()
    for i in 1..path.size {
      nearest = min(nearest, place.distance_to_segment(path[i - 1], path[i]))
    }

    expect nearest < 0.71
  }

  for i in 1..places.size {
    expect (places[i] - places[i - 1]).length() < 1.5 * F64(detail.spacing) + 1.5
  }
}
