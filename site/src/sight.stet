// Where strokes appear while the candle is at some bearing. Drawing and picking go by this, so that
// they act on what the person sees.
import ./drawing { Drawing, Stroke }
import ./geometry { Point, Vector }
import ./light
import ./region { Region }

// A stroke can be picked from this far off.
const reach = 35.0

pub fn seen_path(stroke: Stroke, bearing: F64) -> List<Vector> {
  (pane, slide) = (stroke.pane(), light.slide(bearing))
  stroke.path().map(point => point.vector() + slide * pane.depth_at(point.vector()))
}

// The point at this depth whose glint would be at `place`.
pub fn point_behind(place: Vector, depth: Int, bearing: F64) -> Point {
  (place - light.slide(bearing) * F64(depth)).nearest_point()
}

// The position of the stroke whose line passes nearest to a place, or else of the nearest solid
// that covers it.
pub fn stroke_at(drawing: Drawing, place: Vector, bearing: F64) -> Int? {
  var nearest: Int? = none, distance = reach
  var cover: Int? = none
  for i, stroke in drawing.strokes {
    path = seen_path(stroke, bearing)
    if distance_to(path, place) <= distance { (nearest, distance) = (i, distance_to(path, place)) }
    if cover is some(other) and drawing.strokes[other].depth > stroke.depth { continue }
    if stroke.hides_things() and encloses(path, place) { cover = i }
  }

  if nearest is none { cover } else { nearest }
}

fn distance_to(path: [Vector], place: Vector) -> F64 {
  var distance = (place - path[0]).length()
  for i in 1..path.size {
    distance = min(distance, place.distance_to_segment(path[i - 1], path[i]))
  }

  distance
}

fn encloses(path: [Vector], place: Vector) -> Bool {
  Region(path.map(it => it.nearest_point())).contains(place.nearest_point())
}
