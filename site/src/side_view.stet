// The drawing as it would look from the plate's bottom edge, which shows what floats where.
import ./drawing { Stroke, max_radius }
import ./geometry { plate_width }
import ./studio

pub view SideView() {
  <svg
    class="side-view"
    viewBox="0 {-max_radius} {plate_width} {2 * max_radius}"
    role="img"
    aria-label="The strokes seen from the edge of the plate"
  >
    <text x="0" y="-320">"above"</text>
    <text x="0" y="390">"below"</text>
    <rect y="-8" width={plate_width} height="16"/>
    for i, stroke in studio.artwork.strokes key i {
      <path class.selected={studio.selected == i} d={profile(stroke)}/>
    }
  </svg>
}

fn profile(stroke: Stroke) -> Text {
  pane = stroke.pane()
  places = stroke.path().map(it => "{it.x} {-pane.depth_at(it.vector()).round().to_int_clamped()}")
  "M {places[0]} L {places.join(" ")}"
}
