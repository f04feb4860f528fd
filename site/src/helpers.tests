import ./drawing { Stroke, StrokeDepth }
import ./geometry { Point }

pub fn point(x: Int, y: Int) -> Point { Point { x, y } }

pub fn line(from: Point, to: Point, depth: StrokeDepth = 100) -> Stroke {
  Stroke { name: "Line", points: [from, to], depth }
}

pub fn box(left: Int, top: Int, right: Int, bottom: Int, depth: StrokeDepth = 100) -> Stroke {
  Stroke {
    name: "Box",
    points: [point(left, top), point(right, top), point(right, bottom), point(left, bottom)],
    depth,
    is_closed: true,
  }
}

pub fn solid(take stroke: Stroke) -> Stroke { Stroke { ..stroke, is_solid: true } }
