// The layer over the plate that takes the pointer, and shows strokes as lines of ink.
import ./candle
import ./drawing { Stroke }
import ./geometry { plate_height, plate_width }
import ./hand
import ./sight
import ./studio

pub view Overlay() {
  <svg
    class="overlay with-{hand.tool.name}"
    viewBox="0 0 {plate_width} {plate_height}"
    role="img"
    aria-label="Gold plate"
    on.pointerdown={hand.press(event)}
    on.pointermove={hand.drag(event)}
    on.pointerup={hand.lift(event)}
    on.pointercancel={hand.interrupt(event)}
    on.wheel={hand.turn_wheel(event)}
  >
    if hand.tool is :move | :erase {
      for i, stroke in studio.artwork.strokes key i {
        <path class="guide" class.selected={studio.selected == i} d={ink(stroke, candle.bearing)}/>
      }
    }
    // A stroke shows as ink when it's drawn or chosen, and the ink then fades to leave its glints.
    if studio.selected_stroke is some(stroke) {
      <path class="fading" key={stroke.name} d={ink(stroke, candle.bearing)}/>
    }
    if hand.draft is some(draft) {
      <path class="draft" class.solid={draft.is_solid} d={ink(draft, candle.bearing)}/>
    } else if studio.artwork.strokes.is_empty() {
      <text x="800" y="590">"Draw something"</text>
      <text class="small" x="800" y="670">"and then move the candle"</text>
    }
  </svg>
}

// A path begins with a line of no length, so that a dot shows too.
fn ink(stroke: Stroke, bearing: F64) -> Text {
  places = sight.seen_path(stroke, bearing).map(it => "{it.x.to_fixed(1)} {it.y.to_fixed(1)}")
  "M {places[0]} L {places.join(" ")}"
}
