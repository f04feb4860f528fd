import ./drawing { Stroke, StrokeDepth }
import ./geometry { Point }

pub fn point(x: Int, y: Int) -> Point { Point { x, y } }

pub fn dot(at: Point, depth: StrokeDepth = 100) -> Stroke {
  Stroke { name: "Dot", points: [at], depth }
}

pub fn line(from: Point, to: Point, depth: StrokeDepth = 100) -> Stroke {
  Stroke { name: "Line", points: [from, to], depth }
}

pub fn box(left: Int, top: Int, right: Int, bottom: Int, depth: StrokeDepth = 100) -> Stroke {
  Stroke {
    name: "Box",
    points: [point(left, top), point(right, top), point(right, bottom), point(left, bottom)],
    depth,
    is_closed: true,
  }
}

pub fn solid(take stroke: Stroke) -> Stroke { Stroke { ..stroke, is_solid: true } }

// A place for each stroke of a full plate. They're too far apart for one to crowd or hide another.
pub fn grid() -> List<Point> {
  List.filled_by(100, i => point(125 + 150 * (i % 10), 150 + 100 * (i / 10)))
}
