// What a person draws. Each stroke lies on a flat pane, which floats at a depth and may lean.
import json { Json }

import ./geometry { Bounds, Point, Vector, plate_height, plate_width }

pub const max_strokes = 100
pub const max_stroke_points = 400
pub const max_stroke_depth = 300

// No part of a stroke is farther from the plate than this, so that the template fits on a page.
pub const max_radius = 400

// How far the middle of a stroke floats above the plate. It's negative for one that's below.
pub type StrokeDepth = Int where -max_stroke_depth <= it <= max_stroke_depth

// A slope in percent. A steeper pane would turn edge-on as the candle moved.
pub type Lean = Int where -100 <= it <= 100

pub type Name = Text where 1 <= it.size <= 40
pub type Outline = List<Point> where 1 <= it.size <= max_stroke_points

pub data Stroke is Json {
  name: Name,
  points: Outline,
  depth: StrokeDepth = 0,
  // These bring the stroke's right side, and its bottom, toward the viewer.
  lean_across: Lean = 0,
  lean_down: Lean = 0,
  is_closed: Bool = false,
  is_solid: Bool = false,
  // Where the plate is crowded, other strokes thin out before this one does.
  is_favored: Bool = false,
}

pub data Drawing is Json { strokes: List<Stroke> = [] } where strokes.size <= max_strokes

// Adds a stroke, with a number after its name. Returns false if there's no room for it.
pub fn Drawing.add(edit self, take stroke: Stroke) -> Bool {
  // A stroke is refused only by a full plate, and those that are there already stay as they were.
  claim result == (old @strokes.size < max_strokes)
  claim @strokes.size == old @strokes.size + if result { 1 } else { 0 }
  claim @strokes[..old @strokes.size] == old @strokes
  claim if result {
    spec added = @strokes[@strokes.size - 1]
    added == Stroke { ..old stroke, name: added.name }
  }

  if @strokes.size == max_strokes { return false }
  var number = 1
  while @strokes.any(other => other.name == "{stroke.name} {number}") { number += 1 }
  @strokes.push(Stroke { ..stroke, name: "{stroke.name} {number}" })
  true
}

pub fn Drawing.replacing(self, index: Int, stroke: Stroke) -> Drawing {
  // Editing one stroke leaves every other alone.
  claim result.strokes.size == @strokes.size
  claim every i, now in result.strokes {
    now == if i == index { stroke } else { @strokes[i] }
  }

  Drawing {
    strokes: List.filled_by(@strokes.size, i => if i == index { stroke } else { @strokes[i] }),
  }
}

pub fn Stroke.can_be_solid(self) -> Bool { @points.size >= 3 }

pub fn Stroke.hides_things(self) -> Bool { @is_solid and @can_be_solid() }

// A solid stroke is closed even if it wasn't drawn so, since it has to have an inside.
pub fn Stroke.is_loop(self) -> Bool { @can_be_solid() and (@is_closed or @is_solid) }

// The points in order, with the first one again at the end of a loop.
pub fn Stroke.path(self) -> List<Point> {
  if @is_loop() { @points + [@points[0]] } else { @points }
}

// Moves the stroke as far as it can go without leaving the plate, so that it keeps its shape.
pub fn Stroke.shift(edit self, right: Int, down: Int) {
  claim never panics
  claim self == Stroke { ..old self, points: @points } and @points.size == old @points.size
  claim every i, point in @points {
    point.x - @points[0].x == (old @points)[i].x - (old @points)[0].x
      and point.y - @points[0].y == (old @points)[i].y - (old @points)[0].y
  }

  // If there's room, it goes just as far as it's asked to.
  claim if (old @points).all(
    it => 0 <= it.x + right <= plate_width and 0 <= it.y + down <= plate_height
  ) {
    @points[0].x == (old @points)[0].x + right and @points[0].y == (old @points)[0].y + down
  }

  bounds = Bounds.around(@points)
  dx = right.clamp(-bounds.left, plate_width - bounds.right)
  dy = down.clamp(-bounds.top, plate_height - bounds.bottom)
  @points = @points.map(point => Point { x: point.x + dx, y: point.y + dy })
}

// The plane that a stroke lies in.
pub data Pane { middle: Vector, depth: F64, slope: Vector }

pub fn Pane.depth_at(self, place: Vector) -> F64 { @depth + @slope.dot(place - @middle) }

// A stroke leans less than it asks to where it would otherwise reach beyond `max_radius`.
pub fn Stroke.pane(self) -> Pane {
  middle = Bounds.around(@points).middle()
  slope = Vector { x: F64(@lean_across), y: F64(@lean_down) } / 100.0
  var share = 1.0
  for point in @points {
    rise = slope.dot(point.vector() - middle)
    room = F64(if rise > 0.0 { max_radius - @depth } else { max_radius + @depth })
    if rise.abs() > room { share = min(share, room / rise.abs()) }
  }

  Pane { middle, depth: F64(@depth), slope: slope * share }
}

// The depths of the stroke's farthest and nearest points.
pub fn Stroke.depth_range(self) -> (Int, Int) {
  pane = @pane()
  depths = @points.map(point => pane.depth_at(point.vector()).round().to_int_clamped())
  (depths.min() else @depth, depths.max() else @depth)
}
