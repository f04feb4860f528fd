import random

import ./drawing { Stroke, StrokeDepth }
import ./geometry { Point, Vector }
import ./plate { Plate }
import ./sampling
import ./shapes { Shape }

// The middle of the plate.
pub const middle = Vector { x: 800.0, y: 600.0 }

pub fn point(x: Int, y: Int) -> Point { Point { x, y } }

pub fn dot(at: Point, depth: StrokeDepth = 100) -> Stroke {
  Stroke { name: "Dot", points: [at], depth }
}

pub fn line(from: Point, to: Point, depth: StrokeDepth = 100) -> Stroke {
  Stroke { name: "Line", points: [from, to], depth }
}

pub fn box(left: Int, top: Int, right: Int, bottom: Int, depth: StrokeDepth = 100) -> Stroke {
  Stroke {
    name: "Box",
    points: [point(left, top), point(right, top), point(right, bottom), point(left, bottom)],
    depth,
    is_closed: true,
  }
}

pub fn solid(take stroke: Stroke) -> Stroke { Stroke { ..stroke, is_solid: true } }
pub fn favored(take stroke: Stroke) -> Stroke { Stroke { ..stroke, is_favored: true } }

// A pen's trail of some length, clockwise from the top of a circle that's 1,257 round, with its
// middle at (800, 600). It has a point every `step` along the way.
pub fn circling(length: Int, step: Int = 30) -> List<Point> {
  List.filled_by(length.ceil_div(step) + 1, i => {
    angle = F64(min(i * step, length)) / 200.0
    Vector { x: 800.0 + 200.0 * angle.sin(), y: 600.0 - 200.0 * angle.cos() }.nearest_point()
  })
}

pub fn vectors(places: [(Int, Int)]) -> List<Vector> {
  places.map(((x, y)) => point(x, y).vector())
}

// Once round a circle about the middle of the plate, clockwise from its top.
pub fn circle(radius: F64) -> List<Vector> {
  List.filled_by(361, degrees => middle + toward(F64(degrees - 90)) * radius)
}

// The turns of a pen that shades up and down, and moves 0.2 mm to the right with each pass.
pub fn shading(passes: Int) -> List<(Int, Int)> {
  List.filled_by(passes + 1, i => (200 + 2 * i, 400 + 300 * (i % 2)))
}

// A step of length one, this many degrees clockwise from the right.
pub fn toward(degrees: F64) -> Vector {
  Vector { x: degrees.to_radians().cos(), y: degrees.to_radians().sin() }
}

// A mouse, which can only be on a grid of pixels that has one of them at `origin`. It's heard from
// each time that the hand has gone another `stride`, or with none, at every new pixel.
pub data Mouse { pixel: F64, origin: Vector = Vector {}, stride: F64 = 0.0 }

// The places that the mouse reports as a hand follows a path.
pub fn Mouse.follow(self, path: [Vector]) -> List<Vector> {
  var places: List<Vector> = [@snap(path[0])], gone = 0.0
  for i in 1..path.size {
    along = path[i] - path[i - 1]
    parts = (4.0 * along.length() / @pixel).ceil().to_int_clamped(low: 1)
    for part in 1..=parts {
      place = @snap(path[i - 1] + along * (F64(part) / F64(parts)))
      gone += along.length() / F64(parts)
      is_end = i == path.size - 1 and part == parts
      if (gone >= @stride or is_end) and places.last() != place {
        places.push(place)
        gone = 0.0
      }
    }
  }

  places
}

fn Mouse.snap(self, place: Vector) -> Vector {
  pixels = (place - @origin) / @pixel
  @origin + Vector { x: pixels.x.round(), y: pixels.y.round() } * @pixel
}

pub fn drawn(shape: Shape, trail: [Point]) -> Stroke {
  :made(stroke) = shape.trace(trail) else panic("no stroke")
  stroke
}

// The stroke that the pen makes as it visits these places.
pub fn penned(places: [Vector]) -> Stroke { drawn(:curve, places.map(it => it.nearest_point())) }

pub fn corners_of(stroke: Stroke) -> List<Vector> {
  sampling.sample(stroke, :fine).filter(it => it.is_corner).map(it => it.at.vector())
}

// Whether a stroke has just these corners, in order, each to within a millimeter.
pub fn has_corners(stroke: Stroke, places: [Vector]) -> Bool {
  found = corners_of(stroke)
  found.size == places.size
    and List.filled_by(found.size, i => (found[i] - places[i]).length()).all(gap => gap <= 10.0)
}

// Whether a stroke and a trail are everywhere within a millimeter of each other.
pub fn follows(stroke: Stroke, trail: [Vector]) -> Bool {
  path = stroke.path().map(it => it.vector())
  path.all(at => at.distance_to_path(trail) <= 10.0)
    and trail.all(place => place.distance_to_path(path) <= 10.0)
}

// A slow model of the least width, which tries the direction between every two places.
pub fn width_by_pairs(places: [Vector]) -> F64 {
  var widths = List<F64>()
  for from in places {
    for to in places.filter(it => it != from) {
      across = Vector { x: from.y - to.y, y: to.x - from.x } / (to - from).length()
      offsets = places.map(place => place.dot(across)).sorted()
      widths.push(offsets[offsets.size - 1] - offsets[0])
    }
  }

  widths.min() else 0.0
}

pub fn length_of(path: [Point]) -> F64 {
  var length = 0.0
  for i in 1..path.size { length += (path[i].vector() - path[i - 1].vector()).length() }
  length
}

// The posts cover the dot from 9° to 20° on each side, which leaves its arc in three pieces.
pub fn dot_behind_two_posts() -> List<Stroke> {
  [
    dot(point(800, 600), depth: -200),
    solid(box(730, 100, 770, 1100, depth: 0)),
    solid(box(830, 100, 870, 1100, depth: 0)),
  ]
}

// A place for each stroke of a full plate. They're too far apart for one to crowd or hide another.
pub fn grid() -> List<Point> {
  List.filled_by(100, i => point(125 + 150 * (i % 10), 150 + 100 * (i / 10)))
}

// Strokes of up to `max_points` points, anywhere on the plate. Generated values would huddle at its
// edges, where few of them overlap.
pub fn scribbles(seed: u64, count: Int, max_points: Int) -> List<Stroke> {
  var dice = random.new(seed), strokes = List<Stroke>()
  for _ in 0..count {
    var points = List<Point>()
    for _ in 0..=dice.below(max_points) { points.push(point(dice.below(1601), dice.below(1201))) }
    strokes.push(Stroke {
      name: "Scribble",
      points,
      depth: dice.below(601) - 300,
      lean_across: dice.below(201) - 100,
      lean_down: dice.below(201) - 100,
      is_closed: dice.below(2) == 0,
      is_solid: dice.below(2) == 0,
    })
  }

  strokes
}

// The depth of each of a plate's arcs, from the farthest to the nearest.
pub fn depths(plate: Plate) -> List<Int> { plate.arcs.map(arc => Int(arc.sample.depth)).sorted() }
