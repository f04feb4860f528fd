// Where strokes appear while the candle is at some bearing. Drawing and picking go by this, so that
// they act on what the person sees.
import ./drawing { Stroke }
import ./geometry { Point, Vector }
import ./light

pub fn seen_path(stroke: Stroke, bearing: F64) -> List<Vector> {
  (pane, slide) = (stroke.pane(), light.slide(bearing))
  stroke.path().map(point => point.vector() + slide * pane.depth_at(point.vector()))
}

// The point at this depth whose glint would be at `place`.
pub fn point_behind(place: Vector, depth: Int, bearing: F64) -> Point {
  (place - light.slide(bearing) * F64(depth)).nearest_point()
}
