import random

import ./drawing { Stroke, StrokeDepth }
import ./geometry { Point, Vector }

pub fn point(x: Int, y: Int) -> Point { Point { x, y } }

pub fn dot(at: Point, depth: StrokeDepth = 100) -> Stroke {
  Stroke { name: "Dot", points: [at], depth }
}

pub fn line(from: Point, to: Point, depth: StrokeDepth = 100) -> Stroke {
  Stroke { name: "Line", points: [from, to], depth }
}

pub fn box(left: Int, top: Int, right: Int, bottom: Int, depth: StrokeDepth = 100) -> Stroke {
  Stroke {
    name: "Box",
    points: [point(left, top), point(right, top), point(right, bottom), point(left, bottom)],
    depth,
    is_closed: true,
  }
}

pub fn solid(take stroke: Stroke) -> Stroke { Stroke { ..stroke, is_solid: true } }
pub fn favored(take stroke: Stroke) -> Stroke { Stroke { ..stroke, is_favored: true } }

// A pen's trail of some length, clockwise from the top of a circle that's 1,257 round, with its
// middle at (800, 600). It has a point every `step` along the way.
pub fn circling(length: Int, step: Int = 30) -> List<Point> {
  List.filled_by(length.ceil_div(step) + 1, i => {
    angle = F64(min(i * step, length)) / 200.0
    Vector { x: 800.0 + 200.0 * angle.sin(), y: 600.0 - 200.0 * angle.cos() }.nearest_point()
  })
}

pub fn length_of(path: [Point]) -> F64 {
  var length = 0.0
  for i in 1..path.size { length += (path[i].vector() - path[i - 1].vector()).length() }
  length
}

// The posts cover the dot from 9° to 20° on each side, which leaves its arc in three pieces.
pub fn dot_behind_two_posts() -> List<Stroke> {
  [
    dot(point(800, 600), depth: -200),
    solid(box(730, 100, 770, 1100, depth: 0)),
    solid(box(830, 100, 870, 1100, depth: 0)),
  ]
}

// A place for each stroke of a full plate. They're too far apart for one to crowd or hide another.
pub fn grid() -> List<Point> {
  List.filled_by(100, i => point(125 + 150 * (i % 10), 150 + 100 * (i / 10)))
}

// Strokes of up to `max_points` points, anywhere on the plate. Generated values would huddle at its
// edges, where few of them overlap.
pub fn scribbles(seed: u64, count: Int, max_points: Int) -> List<Stroke> {
  var dice = random.new(seed), strokes = List<Stroke>()
  for _ in 0..count {
    var points = List<Point>()
    for _ in 0..=dice.below(max_points) { points.push(point(dice.below(1601), dice.below(1201))) }
    strokes.push(Stroke {
      name: "Scribble",
      points,
      depth: dice.below(601) - 300,
      lean_across: dice.below(201) - 100,
      lean_down: dice.below(201) - 100,
      is_closed: dice.below(2) == 0,
      is_solid: dice.below(2) == 0,
    })
  }

  strokes
}
