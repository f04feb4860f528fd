import ./drawing { Drawing }
import ./helpers { box, point, solid }

fn bare(x: Int, y: Int, depth: Int) -> Arc { Arc(Sample { at: point(x, y), depth }, []) }

fn ends(arc: Arc) -> List<(Int, Int)> { arc.spans.map(span => (span.first, span.last)) }

test "a point below follows the candle, and one above moves against it" {
  expect bare(800, 600, -200).place_at(30.0).x.is_near(900.0, 1e-9)
  expect bare(800, 600, 200).place_at(30.0).x.is_near(700.0, 1e-9)
  expect bare(800, 600, 200).place_at(0.0) == Vector { x: 800.0, y: 600.0 }
}

test "a glint is on its circle, where that runs square to the light" (sample: Sample, turn: i16) {
  bearing = F64(turn) / 800.0
  arc = Arc(sample, [])
  radius = arc.place_at(bearing) - arc.center()
  expect radius.length().is_near(F64(arc.radius()), 1e-9)

  tangent = Vector { x: -radius.y, y: radius.x }
  toward_candle = Vector { x: bearing.to_radians().sin(), y: -bearing.to_radians().cos() }
  expect tangent.dot(toward_candle).abs() < 1e-9
}

test "an arc stops short of the plate's edge" (sample: Sample) {
  arc = Arc(sample, [])
  for span in arc.spans {
    expect arc.place_at(span.start()).is_on_plate() and arc.place_at(span.end()).is_on_plate()
  }
}

test "an arc in the open is whole, and one near the edge is cut there" {
  expect ends(bare(800, 600, 400)) == [(-40, 40)]
  expect ends(bare(105, 600, 200)) == [(-40, 30)]
}

test "a post that passes in front of a point cuts its arc in two" {
  // The post is 20 mm nearer, so it covers the point while 20 mm times the sine is 3 to 7 mm.
  post =
    solids.solids_in(Drawing { strokes: [solid(box(830, 100, 870, 1100, depth: 100))] }, :exact)
  arc = Arc(Sample { at: point(800, 600), depth: -100 }, post)
  expect ends(arc) == [(-40, 8), (21, 40)]
  expect arc.span_at(8.4) is not none and arc.span_at(8.6) is none
  expect ends(Arc(Sample { at: point(800, 600), depth: 300 }, post)) == [(-40, 40)]
}
