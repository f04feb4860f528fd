// Tests of where a whole plate's arcs are cut, which arcs.stet, solids.stet and region.stet decide
// between them.
import math { pi }

import ./arcs { Arc, Span }
import ./candidates { candidates }
import ./depth_steps { DepthStep }
import ./drawing { Drawing, Lean, Stroke, StrokeDepth }
import ./geometry { Point, Vector }
import ./helpers { box, depths, dot, grid, line, point, scribbles, solid }
import ./light { Notch }
import ./plate { Plate, etch }
import ./sampling { Sample }
import ./settings { Settings }
import ./solids

test "the last solid on a full plate hides as well as the first" {
  tiles = grid()[1..].map(at => solid(box(at.x - 20, at.y - 20, at.x + 20, at.y + 20)))
  in_the_way = solids.solids_in(Drawing { strokes: tiles }, :exact)
  for i, at in grid() {
    expect (Arc(Sample { at, depth: 90 }, in_the_way).spans.is_empty()) == (i > 0)
  }

  plate =
    etch(Drawing { strokes: [dot(grid()[99], depth: 90)] + tiles }, Settings(:by_hand, :exact))
  expect plate.hidden == 1 and not plate.arcs.any(arc => arc.sample.at == grid()[99])
}

test "a solid hides a line behind it, but not one in front, whichever was drawn first" {
  wall = solid(box(710, 400, 890, 800, depth: 0))
  for (depth, showing) in [(-10, 12), (10, 21)] {
    wire = line(point(600, 610), point(1000, 610), depth)
    for strokes in [[wall, wire], [wire, wall]] {
      plate = etch(Drawing { strokes: strokes.map(it => it) }, Settings(:medium, :exact))
      expect plate.glints(0.0).count(it => plate.arcs[it.arc].sample.depth == depth) == showing
    }
  }
}

test "the plate's edge cuts an arc where its stepped glint is" {
  // The glint has 10.1 mm to slide, which takes it 35° on a radius of 17.6 mm, and 30° on one
  // of 20.
  drawing = Drawing { strokes: [dot(point(105, 600), depth: 176)] }
  expect etch(drawing, Settings(:by_hand, :exact)).arcs[0].spans == [Span { first: -40, last: 35 }]
  expect etch(drawing, Settings(:by_hand, :five_mm)).arcs[0].spans
    == [Span { first: -40, last: 30 }]
}

test "a solid still hides what's behind it when both go to the same step" {
  wall = solid(box(600, 400, 1000, 800, depth: 120))
  wire = line(point(220, 600), point(1380, 600), depth: 80)
  plate = etch(Drawing { strokes: [wall, wire] }, Settings(:by_hand, :five_mm))
  expect depths(plate) == List.filled(60, 100)
  expect (plate.hidden, plate.trimmed_count(), plate.crowded_out) == (10, 0, 0)
}

test "a solid doesn't hide a line that's in front of it, even if the line steps back behind it" {
  wall = Stroke { ..solid(box(600, 400, 1000, 800, depth: 110)), lean_down: 40 }
  wire = line(point(700, 600), point(900, 600), depth: 120)
  plate = etch(Drawing { strokes: [wall, wire] }, Settings(:by_hand, :five_mm))
  expect (plate.arcs.size, plate.hidden, plate.trimmed_count()) == (46, 0, 0)
}

test "a leaning solid doesn't hide the steps of its own outline" {
  wall = Stroke { ..solid(box(600, 400, 1000, 800, depth: 100)), lean_across: 40 }
  plate = etch(Drawing { strokes: [wall] }, Settings(:by_hand, :five_mm))
  expect (plate.arcs.size, plate.hidden, plate.trimmed_count()) == (40, 0, 0)
  expect depths(plate).count(depth => depth == 1) == 11
}

test "a solid that goes to one step covers from there, and any other from where it was drawn" {
  behind = dot(point(530, 600), depth: -80)

  // The dot is 7 mm from the wall. At 5 mm it goes to 10 below, and the wall to 15 above, unless
  // it leans so far that its top or bottom goes to 10.
  for (lean_down, step, last) in [
    (0, DepthStep.exact, 19),
    (0, :five_mm, 16),
    (2, :five_mm, 16),
    (4, :five_mm, 17),
  ] {
    wall = Stroke { ..solid(box(600, 400, 1000, 800, depth: 130)), lean_down }
    plate = etch(Drawing { strokes: [wall, behind] }, Settings(:by_hand, step))
    expect plate.arcs.filter(arc => arc.sample.depth < 0).flat_map(arc => copy arc.spans)
      == [Span { first: -40, last }]
  }
}

// A point that's always hidden has no arc, so this gives it an empty one for a model to judge.
fn with_hidden(plate: Plate, drawing: Drawing, settings: Settings) -> List<Arc> {
  in_the_way = solids.solids_in(drawing, settings.step)
  hidden = candidates(drawing, settings).filter(it => not arcs.can_show(it, in_the_way))
  plate.arcs + hidden.map(sample => Arc { sample, spans: [] })
}

// The model works the other way from the code. It moves each corner of the solid to where its own
// glint would be, and asks whether the point's glint is inside that triangle.
fn seen_at(place: Vector, depth: F64, bearing: Int) -> Vector {
  angle = F64(bearing).to_radians()
  Vector { x: place.x - depth * angle.sin(), y: place.y - depth + depth * angle.cos() }
}

fn is_right_of(from: Vector, to: Vector, place: Vector) -> Bool {
  (to.x - from.x) * (place.y - from.y) > (to.y - from.y) * (place.x - from.x)
}

// A place in the middle of the plate, from which no arc reaches the edge.
fn inner(x: u8, y: u8) -> Point { point(400 + 3 * Int(x), 200 + 3 * Int(y)) }

test "trimming agrees with a picture of the solid from each bearing" (
  places: [u8; 10],
  depth: StrokeDepth,
  wire_depth: StrokeDepth,
  lean_across: Lean,
  lean_down: Lean,
) {
  points = List.filled_by(3, i => inner(places[2 * i], places[2 * i + 1]))
  sail = Stroke { name: "Sail", points, depth, lean_across, lean_down, is_solid: true }
  wire = line(inner(places[6], places[7]), inner(places[8], places[9]), wire_depth)
  pane = sail.pane()
  (drawing, settings) = (Drawing { strokes: [sail, wire] }, Settings(:by_hand, :exact))
  for arc in with_hidden(etch(drawing, settings), drawing, settings) {
    (at, own_depth) = (arc.sample.at.vector(), F64(arc.sample.depth))
    for bearing in -40..=40 by 4 {
      glint = seen_at(at, own_depth, bearing)
      corners = points.map(it => seen_at(it.vector(), pane.depth_at(it.vector()), bearing))
      edges = List.filled_by(3, i => (corners[i], corners[(i + 1) % 3]))

      // The code rounds to a tenth of a millimeter, so a glint right on an edge may go either way.
      if edges.any(((from, to)) => glint.distance_to_segment(from, to) < 1.5) { continue }
      is_inside = edges.all(((from, to)) => is_right_of(from, to, glint))
        or edges.all(((from, to)) => is_right_of(to, from, glint))
      is_hidden = is_inside and pane.depth_at(at) > own_depth + 5.0
      expect (arc.span_at(F64(bearing)) is none) == is_hidden
    }
  }
}

// The angles that an outline's sides take up, seen from a place, make whole turns if it's inside.
fn surrounds(corners: [Vector], place: Vector) -> Bool {
  var turned = 0.0
  for i, corner in corners {
    (from, to) = (corner - place, corners[(i + 1) % corners.size] - place)
    turned += (from.x * to.y - from.y * to.x).atan2(from.dot(to))
  }

  turned.abs() > pi
}

// The depth at which each point of a solid's outline appears.
fn outline_depths(stroke: Stroke, step: DepthStep) -> List<F64> {
  pane = stroke.pane()
  drawn = stroke.points.map(it => pane.depth_at(it.vector()))
  size = match step {
    :exact => return drawn
    :two_mm => 20.0
    :five_mm => 50.0
  }

  stepped = drawn.map(depth => (depth.round() / size).round() * size)
  if stepped.all(depth => depth == stepped[0]) { stepped } else { drawn }
}

// Whether a point should glint, or none if it's so close to a solid's edge that either would do.
fn should_glint(strokes: [Stroke], step: DepthStep, sample: Sample, bearing: Int) -> Bool? {
  glint = seen_at(sample.at.vector(), F64(sample.depth), bearing)
  var is_seen = 4.0 <= glint.x <= 1596.0 and 4.0 <= glint.y <= 1196.0
  for stroke in strokes {
    pane = stroke.pane()
    if not stroke.is_solid or stroke.points.size < 3 { continue }
    if pane.depth_at(sample.at.vector()) <= F64(sample.drawn_depth()) + 5.0 { continue }
    outline = outline_depths(stroke, step)
    corners =
      List.filled_by(outline.size, i => seen_at(stroke.points[i].vector(), outline[i], bearing))
    for i, corner in corners {
      if glint.distance_to_segment(corner, corners[(i + 1) % corners.size]) < 1.5 { return none }
    }

    if surrounds(corners, glint) { is_seen = false }
  }

  is_seen
}

fn expect_glints_as_pictured(take strokes: List<Stroke>, bearing: Notch, step: DepthStep = :exact) {
  (drawing, settings) = (Drawing { strokes }, Settings(:by_hand, step))
  plate = etch(drawing, settings)
  lit = Set.of(plate.glints(F64(bearing)).map(glint => Int(glint.arc)))
  for i, arc in with_hidden(plate, drawing, settings) {
    if should_glint(strokes, step, arc.sample, bearing) is some(is_seen) {
      expect lit.has(i) == is_seen
    }
  }
}

test "several solids of any shape hide what a picture of them does" (seed: u64, bearing: Notch) {
  expect_glints_as_pictured(scribbles(seed, 4, 6), bearing)
}

test "stepped solids hide what a picture of them does" (seed: u64, bearing: Notch) {
  // Few scribbles would go to one step, so every other one is made to lean only slightly.
  var strokes = scribbles(seed, 4, 6)
  for i in [0, 2] {
    strokes[i].lean_across /= 50
    strokes[i].lean_down /= 50
  }

  expect_glints_as_pictured(strokes, bearing, step: each(DepthStep.two_mm, DepthStep.five_mm))
}

test "a solid with the most points that a stroke can have hides with all its teeth" {
  teeth = List.filled_by(398, i => point(4 * i, if i % 8 < 4 { 500 } else { 700 }))
  comb = Stroke { name: "Comb", points: [point(1588, 900), point(0, 900)] + teeth }
  wire = line(point(0, 600), point(1600, 600), depth: -300)
  for bearing in [-40, -13, 0, 27] { expect_glints_as_pictured([solid(comb), wire], bearing) }
}
