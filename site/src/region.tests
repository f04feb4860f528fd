import ./helpers { point }

fn region(take corners: List<Point>) -> Region { Region(corners + [corners[0]]) }

test "the hollow of a U is outside it, whichever way it was drawn" {
  corners: List<Point> = [
    point(0, 0), point(30, 0), point(30, 70), point(70, 70),
    point(70, 0), point(100, 0), point(100, 100), point(0, 100),
  ]
  for shape in [region(corners), region(corners.reversed())] {
    expect shape.contains(point(15, 35))
      and shape.contains(point(50, 85))
      and shape.contains(point(15, 70))
    expect not shape.contains(point(50, 35))
      and not shape.contains(point(105, 70))
      and not shape.contains(point(50, 105))
  }
}

test "the middle of a star that crosses itself is inside it" {
  star = region([point(50, 0), point(80, 100), point(0, 35), point(100, 35), point(20, 100)])
  expect star.contains(point(50, 50)) and not star.contains(point(50, 95))
}
