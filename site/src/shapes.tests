import ./helpers { corners_of, drawn, point, shading }
import ./geometry

test "a box, a ring and a star are dragged out from corner to corner" {
  trail = [point(500, 400), point(0, 0), point(100, 200)]
  expect drawn(:line, trail).points == [point(500, 400), point(100, 200)]
  expect drawn(:box, trail).points
    == [point(500, 400), point(100, 400), point(100, 200), point(500, 200)]
  expect geometry.Bounds.around(drawn(:ring, trail).points)
    == geometry.Bounds { left: 100, top: 200, right: 500, bottom: 400 }
  expect Shape.all.map(shape => corners_of(drawn(shape, trail)).size) == [3, 2, 4, 0, 10]
}

test "a click makes a dot with the pen, and nothing with another shape" {
  expect drawn(:curve, [point(9, 9), point(9, 9)]).points == [point(9, 9)]
  expect Shape.box.trace([point(9, 9), point(12, 12)]) == :too_short
}

test "a small open curve that ends just where it began keeps its last side" {
  speck = [point(0, 2), point(2, 5), point(5, 0), point(2, 0), point(0, 2)]
  triangle = [point(100, 100), point(170, 100), point(135, 160), point(100, 100)]
  for trail in [speck[..], triangle[..]] {
    expect not drawn(:curve, trail).is_closed and drawn(:curve, trail).points.last() == trail.last()
  }
}

test "a curve holds 400 points, and a longer one isn't squeezed in" {
  turns = shading(400).map(((x, y)) => point(x, y))
  expect drawn(:curve, turns[..400]).points == turns[..400]
  expect Shape.curve.trace(turns) == :full
}
