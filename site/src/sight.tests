import ./helpers { box, dot, grid, point, scribbles, solid }
import ./light { Notch }
import ./sampling { Depth, Sample }
import ./solids

test "any stroke of a full plate can be picked, by its line or by its solid inside" {
  dots = Drawing { strokes: grid().map(at => dot(at)) }
  tiles = Drawing {
    strokes: grid().map(at => solid(box(at.x - 45, at.y - 45, at.x + 45, at.y + 45))),
  }

  for i, at in grid() {
    expect stroke_at(dots, at.vector(), 0.0) == i and stroke_at(tiles, at.vector(), 0.0) == i
  }
}

test "a click on a solid picks it wherever trimming says that it can be seen" (
  seed: u64,
  notch: Notch,
) {
  drawing = Drawing {
    strokes: scribbles(seed, 3, 5).map(it => solid(it)).filter(it => it.can_be_solid()),
  }

  (bearing, in_the_way) = (F64(notch), solids.solids_in(drawing, :exact))
  for i, stroke in drawing.strokes {
    for at in grid() {
      depth = Depth.of(stroke.pane().depth_at(at.vector()).round().to_int_clamped()) else continue
      sample = Sample { at, depth }
      place = at.vector() + light.slide(bearing) * F64(depth)
      if not place.is_on_plate() or not Region(stroke.path()).contains(at) { continue }

      // A line that's within reach is picked first, and where two solids meet, either will do.
      if drawing.strokes.any(
        it => place.distance_to_path(seen_path(it, bearing)) <= pick_distance
      ) {
        continue
      }

      if drawing.strokes.count(it => (it.pane().depth_at(at.vector()) - F64(depth)).abs() <= 6.0)
          > 1 {
        continue
      }

      is_hidden = in_the_way.any(it => it.is_nearer_than(sample) and it.covers(sample, notch))
      expect (stroke_at(drawing, place, bearing) == i) == not is_hidden
    }
  }
}

test "a solid that has slid partly off the plate is picked just where it appears" {
  // With the candle at 40°, its tip is at (1783, 670), and its top side crosses x = 1590 at y
  // = 541.
  wedge = Stroke {
    name: "Wedge",
    points: [point(990, 200), point(1590, 600), point(990, 1000)],
    depth: -300,
    is_solid: true,
  }

  drawing = Drawing { strokes: [wedge] }
  expect stroke_at(drawing, Vector { x: 1590.0, y: 600.0 }, 40.0) == 0
  expect stroke_at(drawing, Vector { x: 1590.0, y: 480.0 }, 40.0) is none
}
