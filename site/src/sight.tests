import ./helpers { box, dot, grid, solid }

test "any stroke of a full plate can be picked, by its line or by its solid inside" {
  dots = Drawing { strokes: grid().map(at => dot(at)) }
  tiles = Drawing {
    strokes: grid().map(at => solid(box(at.x - 45, at.y - 45, at.x + 45, at.y + 45))),
  }

  for i, at in grid() {
    expect stroke_at(dots, at.vector(), 0.0) == i and stroke_at(tiles, at.vector(), 0.0) == i
  }
}
