// Turns the trail of a pointer into a stroke.
import math { tau }

import ./drawing { Outline, Stroke }
import ./geometry { Point, Vector, least_width }
import ./steadying { steadied }

// A curve that ends this near its start is a loop.
const closing_gap = 40.0

// So is one that passes its start, and then only retraces this much of its own beginning.
const overshoot = 200.0

// But then the loop has to be wider than this, or it's more likely to be part of a letter.
const letter_width = 50.0

// A hand that shakes by less than this adds nothing to the length of a curve's beginning.
const tremor = 10.0

// A drag that's shorter than this is taken for a click.
const shortest_drag = 15.0

pub table Shape | title: Str {
  curve         | "Curve"
  line          | "Line"
  box           | "Box"
  ring          | "Ring"
  star          | "Star"
}

// What a pointer's trail comes to.
pub type Outcome =
  | made(Stroke)
  // It's only a click, or less. With a curve, a click makes a dot instead.
  | too_short
  // It's a curve that needs more points than a stroke can hold.
  | full

pub fn Shape.trace(self, trail: [Point]) -> Outcome {
  if trail.is_empty() { return :too_short }
  (from, to) = (trail[0].vector(), trail[trail.size - 1].vector())
  if self != :curve and (to - from).length() < shortest_drag { return :too_short }
  (middle, half) = ((from + to) / 2.0, (to - from) / 2.0)
  places: List<Vector> = match self {
    :curve => return curve(trail)
    :line => [from, to]
    :box => [from, Vector { x: to.x, y: from.y }, to, Vector { x: from.x, y: to.y }]
    :ring => oval(middle, half.x.abs(), half.y.abs())
    :star => star(middle, half.x.abs(), half.y.abs())
  }

  is_closed = self != :line
  :made(Stroke { name: @title, points: outline(places, is_closed), is_closed })
}

fn curve(trail: [Point]) -> Outcome {
  visited = trail.map(point => point.vector())
  round = as_loop(visited)
  is_closed = round is not none
  places = steadied(round else visited, is_closed)
  points = Outline.of(outline(places, is_closed)) else return :full
  :made(Stroke { name: Shape.curve.title, points, is_closed })
}

// The part of a curve that makes a loop, or none if it stays open.
fn as_loop(places: [Vector]) -> List<Vector>? {
  start = places[0]
  away = try places.find_where(place => (place - start).length() > 2.0 * closing_gap)
  if (places[places.size - 1] - start).length() <= closing_gap { return places }

  // This works back from the end, for as long as the curve retraces its beginning. A quick pen may
  // be closest to the start between two of its places.
  retraced = beginning(places)
  var closest: (Int, Vector)? = none, gap = closing_gap
  for i in reverse away + 1..places.size {
    passing = start.nearest_on_segment(places[i - 1], places[i])
    if not stays_near(retraced, passing, places[i]) { break }
    if (passing - start).length() <= gap {
      (closest, gap) = ((i, passing), (passing - start).length())
    }

    if not stays_near(retraced, places[i - 1], passing) { break }
  }

  (count, end) = try closest
  round = places[..count] + [end]
  if least_width(round) > letter_width { round } else { none }
}

// As much of a curve as a loop may run over again.
fn beginning(places: [Vector]) -> List<Vector> {
  var path: List<Vector> = [places[0]], left = overshoot
  for place in places {
    from = path[path.size - 1]
    length = (place - from).length()
    if length < tremor { continue }
    if length >= left { return path + [from + (place - from) * (left / length)] }
    path.push(place)
    left -= length
  }

  path
}

// Whether all of a straight move is within `closing_gap` of a path, to the plate's smallest unit.
fn stays_near(path: [Vector], from: Vector, to: Vector) -> Bool {
  steps = (to - from).length().ceil().to_int_clamped(low: 1)
  for step in 0..=steps {
    place = from + (to - from) * (F64(step) / F64(steps))
    if place.distance_to_path(path) > closing_gap { return false }
  }

  true
}

// Rounds places to points. A point that's repeated adds nothing, so it's left out. A closed
// outline gets back to its first point by itself.
pub fn outline(places: [Vector], is_closed: Bool) -> List<Point> {
  var points = List<Point>()
  for place in places {
    if points.last() != place.nearest_point() { points.push(place.nearest_point()) }
  }

  if is_closed and points.size > 3 and points.first() == points.last() { _ = points.pop() }
  points
}

// The place on an oval that's this share of a turn clockwise from its top.
pub fn around(middle: Vector, across: F64, down: F64, turn: F64) -> Vector {
  middle + Vector { x: across * (turn * tau).sin(), y: -down * (turn * tau).cos() }
}

// A small oval has fewer sides, since rounding would turn very short ones into corners.
pub fn oval(middle: Vector, across: F64, down: F64) -> List<Vector> {
  sides = 4 * (max(across, down) / 15.0).to_int_clamped(4, 20)
  List.filled_by(sides, i => around(middle, across, down, F64(i) / F64(sides)))
}

pub fn star(middle: Vector, across: F64, down: F64) -> List<Vector> {
  List.filled_by(10, i => {
    size = if i % 2 == 0 { 1.0 } else { 0.42 }
    around(middle, across * size, down * size, F64(i) / 10.0)
  })
}
