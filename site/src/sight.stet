// Where strokes appear while the candle is at some bearing. Drawing and picking go by this, so that
// they act on what the person sees.
import ./drawing { Drawing, Stroke }
import ./geometry { Point, Vector }
import ./light
import ./region { Region }

// A stroke can be picked from this far off.
const pick_distance = 35.0

pub fn seen_path(stroke: Stroke, bearing: F64) -> List<Vector> {
  (pane, slide) = (stroke.pane(), light.slide(bearing))
  stroke.path().map(point => point.vector() + slide * pane.depth_at(point.vector()))
}

// The point at this depth whose glint would be at `place`.
pub fn point_behind(place: Vector, depth: Int, bearing: F64) -> Point {
  (place - light.slide(bearing) * F64(depth)).nearest_point()
}

// The position of the stroke whose line passes nearest to a place, or else of the nearest solid
// that covers it.
pub fn stroke_at(drawing: Drawing, place: Vector, bearing: F64) -> Int? {
  var nearest: Int? = none, distance = pick_distance
  var cover: (Int, F64)? = none
  for i, stroke in drawing.strokes {
    off_line = place.distance_to_path(seen_path(stroke, bearing))
    if off_line <= distance { (nearest, distance) = (i, off_line) }
    depth = solid_depth_at(stroke, place, bearing) else continue
    if cover is some((_, nearer)) and nearer > depth { continue }
    cover = (i, depth)
  }

  if nearest is none { cover.map(it => it.0) } else { nearest }
}

// The depth of the part of a solid that appears at a place, or none if no part does.
fn solid_depth_at(stroke: Stroke, place: Vector, bearing: F64) -> F64? {
  if not stroke.hides_things() { return none }

  // This follows the line of sight to where it meets the pane.
  (pane, slide) = (stroke.pane(), light.slide(bearing))
  depth = pane.depth_at(place) / (1.0 + pane.slope.dot(slide))
  meeting = place - slide * depth
  if not meeting.is_on_plate() { return none }
  if Region(stroke.path()).contains(meeting.nearest_point()) { depth } else { none }
}
