import ./helpers { point }
import ./geometry
import ./sampling

fn drawn(shape: Shape, trail: [Point]) -> Stroke { shape.stroke(trail) else panic("no stroke") }

fn corner_count(stroke: Stroke) -> Int { sampling.sample(stroke, :fine).count(it => it.is_corner) }

test "a box, a ring and a star are dragged out from corner to corner" {
  trail = [point(500, 400), point(0, 0), point(100, 200)]
  expect drawn(:line, trail).points == [point(500, 400), point(100, 200)]
  expect drawn(:box, trail).points
    == [point(500, 400), point(100, 400), point(100, 200), point(500, 200)]
  expect geometry.Bounds.around(drawn(:ring, trail).points)
    == geometry.Bounds { left: 100, top: 200, right: 500, bottom: 400 }
  expect Shape.all.map(shape => corner_count(drawn(shape, trail))) == [3, 2, 4, 0, 10]
}

test "a click makes a dot with the pen, and nothing with another shape" {
  expect drawn(:curve, [point(9, 9), point(9, 9)]).points == [point(9, 9)]
  expect Shape.box.stroke([point(9, 9), point(12, 12)]) is none
}

test "a shaky hand makes no corners of its own" {
  along = List.filled_by(50, i => point(100 + 4 * i, 100 + 2 * (i % 2)))
  down = List.filled_by(50, i => point(300 + 2 * (i % 2), 100 + 4 * i))
  expect corner_count(drawn(:curve, along + down)) == 3
}

test "a curve closes if it comes back to its start, unless it never left" {
  expect drawn(:curve, [point(0, 0), point(200, 0), point(200, 200), point(20, 20)]).is_closed
  expect not drawn(:curve, [point(0, 0), point(200, 0), point(200, 200), point(50, 50)]).is_closed
  expect not drawn(:curve, [point(0, 0), point(30, 0), point(30, 30)]).is_closed
}

test "a very long scribble is smoothed until it fits, and still ends where it did" {
  trail = List.filled_by(1500, i => point(i, 600 + (i % 2) * (i % 97)))
  stroke = drawn(:curve, trail)
  expect stroke.points.size <= 400 and stroke.points.last() == trail.last()
}

test "a curve passes near everywhere that the pointer went" (first: Point, rest: List<Point>) {
  trail = [first] + rest
  path = drawn(:curve, trail).path().map(it => it.vector())
  for visited in trail {
    var nearest = (visited.vector() - path[0]).length()
    for i in 1..path.size {
      nearest = min(nearest, visited.vector().distance_to_segment(path[i - 1], path[i]))
    }

    expect nearest <= 2.5
  }
}
