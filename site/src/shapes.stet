// Turns the trail of a pointer into a stroke.
import math { tau }

import ./drawing { Outline, Stroke, max_stroke_points }
import ./geometry { Point, Vector }

// A curve is kept to within this distance of what was drawn, which is about a pixel.
const smoothing = 2.5

// A curve that ends this near its start is a loop.
const closing_gap = 40.0

// A drag that's shorter than this is taken for a click.
const shortest_drag = 15.0

pub table Shape | title: Str {
  curve         | "Curve"
  line          | "Line"
  box           | "Box"
  ring          | "Ring"
  star          | "Star"
}

// A click makes a dot if the shape is a curve, and otherwise nothing.
pub fn Shape.stroke(self, trail: [Point]) -> Stroke? {
  (from, to) = ((try trail.first()).vector(), (try trail.last()).vector())
  if self != :curve and (to - from).length() < shortest_drag { return none }
  (middle, reach) = ((from + to) / 2.0, (to - from) / 2.0)
  places: List<Vector> = match self {
    :curve => return curve(trail)
    :line => [from, to]
    :box => [from, Vector { x: to.x, y: from.y }, to, Vector { x: from.x, y: to.y }]
    :ring => oval(middle, reach.x.abs(), reach.y.abs())
    :star => star(middle, reach.x.abs(), reach.y.abs())
  }

  Stroke { name: @title, points: outline(places), is_closed: self != :line }
}

fn curve(trail: [Point]) -> Stroke {
  places = trail.map(point => point.vector())
  is_closed = (places[places.size - 1] - places[0]).length() <= closing_gap
    and places.any(place => (place - places[0]).length() > 2.0 * closing_gap)

  var tolerance = smoothing
  while simplified(places, tolerance).size > max_stroke_points { tolerance *= 1.5 }
  Stroke { name: Shape.curve.title, points: outline(simplified(places, tolerance)), is_closed }
}

// Leaves out the places that are within `tolerance` of a straight line between the ones that stay.
// This is the method of Douglas and Peucker.
fn simplified(places: [Vector], tolerance: F64) -> List<Vector> {
  var kept: List<Vector> = [places[0]]
  var stretches: List<(Int, Int)> = [(0, places.size - 1)]
  while stretches.pop() is some((first, last)) {
    var farthest = first, distance = tolerance
    for i in first + 1..last {
      off_line = places[i].distance_to_segment(places[first], places[last])
      if off_line > distance { (farthest, distance) = (i, off_line) }
    }

    if farthest == first {
      kept.push(places[last])
    } else {
      stretches.extend([(farthest, last), (first, farthest)])
    }
  }

  kept
}

// Rounds places to points. A point that's repeated adds nothing, so it's left out.
pub fn outline(places: [Vector]) -> Outline {
  var points = List<Point>()
  for place in places {
    if points.last() != place.nearest_point() { points.push(place.nearest_point()) }
  }

  if points.size > 3 and points.first() == points.last() { _ = points.pop() }
  points
}

// The place on an oval that's this share of a turn clockwise from its top.
pub fn around(middle: Vector, across: F64, down: F64, turn: F64) -> Vector {
  middle + Vector { x: across * (turn * tau).sin(), y: -down * (turn * tau).cos() }
}

// A small oval has fewer sides, since rounding would turn very short ones into corners.
pub fn oval(middle: Vector, across: F64, down: F64) -> List<Vector> {
  sides = 4 * (max(across, down) / 15.0).to_int_clamped(4, 20)
  List.filled_by(sides, i => around(middle, across, down, F64(i) / F64(sides)))
}

pub fn star(middle: Vector, across: F64, down: F64) -> List<Vector> {
  List.filled_by(10, i => {
    size = if i % 2 == 0 { 1.0 } else { 0.42 }
    around(middle, across * size, down * size, F64(i) / 10.0)
  })
}
