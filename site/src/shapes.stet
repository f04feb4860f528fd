// Turns the trail of a pointer into a stroke.
import math { tau }

import ./drawing { Outline, Stroke }
import ./geometry { Point, Vector }
import ./loops { as_loop }
import ./steadying { steadied }

// A drag that's shorter than this is taken for a click.
const shortest_drag = 15.0

pub table Shape | title: Str {
  curve         | "Curve"
  line          | "Line"
  box           | "Box"
  ring          | "Ring"
  star          | "Star"
}

// What a pointer's trail comes to.
pub type Outcome =
  | made(Stroke)
  // It's only a click, or less. With a curve, a click makes a dot instead.
  | too_short
  // It's a curve that needs more points than a stroke can hold.
  | full

pub fn Shape.trace(self, trail: [Point]) -> Outcome {
  if trail.is_empty() { return :too_short }
  (from, to) = (trail[0].vector(), trail[trail.size - 1].vector())
  if self != :curve and (to - from).length() < shortest_drag { return :too_short }
  (middle, half) = ((from + to) / 2.0, (to - from) / 2.0)
  places: List<Vector> = match self {
    :curve => return curve(trail)
    :line => [from, to]
    :box => [from, Vector { x: to.x, y: from.y }, to, Vector { x: from.x, y: to.y }]
    :ring => oval(middle, half.x.abs(), half.y.abs())
    :star => star(middle, half.x.abs(), half.y.abs())
  }

  is_closed = self != :line
  :made(Stroke { name: @title, points: outline(places, is_closed), is_closed })
}

fn curve(trail: [Point]) -> Outcome {
  visited = trail.map(point => point.vector())
  round = as_loop(visited)
  is_closed = round is not none
  places = steadied(round else visited, is_closed)
  points = Outline.of(outline(places, is_closed)) else return :full
  :made(Stroke { name: Shape.curve.title, points, is_closed })
}

// Rounds places to points. A point that's repeated adds nothing, so it's left out. A closed
// outline gets back to its first point by itself.
pub fn outline(places: [Vector], is_closed: Bool) -> List<Point> {
  var points = List<Point>()
  for place in places {
    if points.last() != place.nearest_point() { points.push(place.nearest_point()) }
  }

  if is_closed and points.size > 3 and points.first() == points.last() { _ = points.pop() }
  points
}

// The place on an oval that's this share of a turn clockwise from its top.
pub fn around(middle: Vector, across: F64, down: F64, turn: F64) -> Vector {
  middle + Vector { x: across * (turn * tau).sin(), y: -down * (turn * tau).cos() }
}

// A small oval has fewer sides, since rounding would turn very short ones into corners.
pub fn oval(middle: Vector, across: F64, down: F64) -> List<Vector> {
  sides = 4 * (max(across, down) / 15.0).to_int_clamped(4, 20)
  List.filled_by(sides, i => around(middle, across, down, F64(i) / F64(sides)))
}

pub fn star(middle: Vector, across: F64, down: F64) -> List<Vector> {
  List.filled_by(10, i => {
    size = if i % 2 == 0 { 1.0 } else { 0.42 }
    around(middle, across * size, down * size, F64(i) / 10.0)
  })
}
