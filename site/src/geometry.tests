import ./helpers { width_by_pairs }

expect in_mm(120) == "12" and in_mm(75) == "7.5" and in_mm(1) == "0.1"

expect Vector { x: -4.0, y: 1e9 }.nearest_point() == Point { x: 0, y: 1200 }
expect Vector { x: 4.5, y: 7.4 }.nearest_point() == Point { x: 5, y: 7 }

test "the distance to a segment is measured to its side, or else to its nearer end" {
  (from, to) = (Vector { x: 10.0 }, Vector { x: 20.0 })
  expect Vector { x: 15.0, y: 4.0 }.distance_to_segment(from, to) == 4.0
  expect Vector { x: 23.0, y: 4.0 }.distance_to_segment(from, to) == 5.0
  expect Vector { x: 7.0, y: 4.0 }.distance_to_segment(from, from) == 5.0
}

// The second list has few places to choose from, so that many are repeated or in line.
test "the least width is the model's" (points: List<Point>, huddle: List<(u8, u8)>) {
  for places in [
    points.map(it => it.vector()),
    huddle.map(((x, y)) => Vector { x: F64(x % 4), y: F64(y % 4) }),
  ] {
    expect least_width(places).is_near(width_by_pairs(places), 1e-6)
  }
}
