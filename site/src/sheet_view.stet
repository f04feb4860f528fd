// One sheet of the compass template. It's drawn in plate units, and printed at its true size.
import ./arcs { Arc, Span }
import ./geometry { Vector, in_mm, plate_height, plate_width }
import ./template { Sheet }

// With a depth step, the heading moves up to make room for a gauge, since a needle can be as high
// as -400.
const heading_y = -470
const raised_y = -502

// The paper has room for needles that are above or below the plate, a heading and a ruler.
pub view SheetView(sheet: Sheet, number: Int, total: Int) {
  live count = "Sheet {number} of {total} · {sheet.arcs.size.with_noun("arc", "arcs")}"

  <svg
    class="sheet"
    viewBox="-100 -560 1800 2300"
    role="img"
    aria-label="Sheet {number} of {total}"
  >
    match sheet.kind {
      :labeled => <Heading count={@count} y={heading_y}>"Glints Scratched in Gold"</Heading>
      :nicks => <Heading count={@count} y={raised_y}>"Make a tiny nick at each cross"</Heading>
      :setting(radius) => {
        <Heading count={@count} y={raised_y}>"Set the compass to {in_mm(radius)} mm"</Heading>
        <path class="gauge" d="M 0 -474 v 28 m 0 -14 h {radius} m 0 -14 v 28"/>
        <text class="note" x={radius + 30} y="-450">"Put the points on these two marks."</text>
      }
    }
    <rect width={plate_width} height={plate_height}/>
    // A needle may be anywhere above the plate, so this runs up the margin beside it.
    <text class="note" y="-30" text-anchor="end" transform="rotate(-90)">"Top of the plate →"</text>
    <path class="spokes" d={sheet.arcs.map(spokes).join(" ")}/>
    if sheet.kind is :labeled {
      for i, arc in sheet.arcs key i {
        <text class="radius" x={arc.sample.at.x + 11} y={arc.center_y() + 8}>
          {in_mm(arc.radius())}
        </text>
      }
    }
    // These go over the labels, whose white edges would look like gaps to leave unscratched.
    <path class="arcs" d={sheet.arcs.map(curves).join(" ")}/>
    <path class="needles" d={sheet.arcs.map(cross).join(" ")}/>
    <path class="ruler" d="M 0 1660 v 24 h 1000 v -24"/>
    <text class="note" x="1030" y="1684">"This bar should measure 100 mm."</text>
  </svg>
}

view Heading(count: Str, y: Int, children: view()) {
  <text class="title" x="0" y={y}>children()</text>
  <text class="count" x={plate_width} y={y}>{count}</text>
}

fn xy(place: Vector) -> Text { "{place.x.to_fixed(1)} {place.y.to_fixed(1)}" }

fn curves(arc: Arc) -> Text {
  // No piece is left out, however many there are.
  claim every span in arc.spans { result.contains(curve(arc, span)) }

  arc.spans.map(span => curve(arc, span)).join(" ")
}

// As the bearing grows, a glint goes clockwise round its circle, whichever half it's on.
fn curve(arc: Arc, span: Span) -> Text {
  (from, to) = (xy(arc.place_at(span.start())), xy(arc.place_at(span.end())))
  "M {from} A {arc.radius()} {arc.radius()} 0 0 1 {to}"
}

// A faint line joins the needle to the middle of each piece, to show which are its own.
fn spokes(arc: Arc) -> Text {
  middles = arc.spans.map(span => arc.place_at((span.start() + span.end()) / 2.0))
  middles.map(middle => "M {xy(arc.center())} L {xy(middle)}").join(" ")
}

fn cross(arc: Arc) -> Text { "M {xy(arc.center())} m -7 0 h 14 m -7 -7 v 14" }
