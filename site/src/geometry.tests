expect in_mm(120) == "12" and in_mm(75) == "7.5" and in_mm(1) == "0.1"

expect Vector { x: -4.0, y: 1e9 }.nearest_point() == Point { x: 0, y: 1200 }
expect Vector { x: 4.5, y: 7.4 }.nearest_point() == Point { x: 5, y: 7 }

test "the distance to a segment is measured to its side, or else to its nearer end" {
  (from, to) = (Vector { x: 10.0 }, Vector { x: 20.0 })
  expect Vector { x: 15.0, y: 4.0 }.distance_to_segment(from, to) == 4.0
  expect Vector { x: 23.0, y: 4.0 }.distance_to_segment(from, to) == 5.0
  expect Vector { x: 7.0, y: 4.0 }.distance_to_segment(from, from) == 5.0
}
