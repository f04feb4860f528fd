import ./drawing { Stroke }
import ./helpers { box, depths, dot, grid, line, point, scribbles, solid }
import ./sampling { Detail }
import ./shapes

test "a blank drawing has no scratches and no glints" {
  blank = Plate { step: :exact }
  expect etch(Drawing {}, Settings(:fine, :exact)) == blank and blank.glints(0.0).is_empty()
}

test "a line that's drawn twice is scratched once" {
  stroke = line(point(400, 600), point(600, 600))
  plate = etch(Drawing { strokes: [stroke, stroke] }, Settings(:medium, :exact))
  expect plate.arcs.size == 11 and plate.crowded_out == 11 and plate.glints(12.3).size == 11
}

test "every stroke of a full plate gets its arcs" {
  plate = etch(Drawing { strokes: grid().map(at => dot(at)) }, Settings(:fine, :exact))
  expect plate.arcs.map(arc => arc.sample.at) == grid() and plate.crowded_out == 0
  expect plate.glints(-40.0).size == 100 and plate.glints(40.0).size == 100
}

test "a pile of lines thins out evenly, and keeps all their ends" {
  strokes = List.filled_by(5, i => line(point(400, 600), point(1200, 600), depth: 50 + 50 * i))
  samples = etch(Drawing { strokes }, Settings(:medium, :exact)).arcs.map(arc => arc.sample)
  expect samples.count(it => it.is_corner) == 10
  for stroke in strokes {
    own = samples.filter(it => it.depth == stroke.depth).map(it => it.at.x).sorted()
    expect own == List.filled_by(21, i => 400 + 40 * i)
  }
}

test "a crowd of farther lines doesn't squeeze out the nearest" {
  strokes = List.filled_by(30, i => line(point(400, 600), point(1200, 600), depth: 10 + 10 * i))
  nearest =
    etch(Drawing { strokes }, Settings(:medium, :exact)).arcs.filter(arc => arc.sample.depth == 300)
  expect nearest.size == 11
}

test "stars that a solid always hides cut no hole in a line that's in front of it" {
  wall = solid(box(200, 200, 1400, 1000, depth: 100))
  wire = line(point(300, 560), point(1300, 560), depth: 150)
  stars = List.filled_by(4, i => {
    places = shapes.star(point(560 + 160 * i, 560).vector(), 70.0, 70.0)
    Stroke { name: "Star", points: shapes.outline(places, is_closed: true), is_closed: true }
  })

  plate = etch(Drawing { strokes: stars + [wall, wire] }, Settings(:by_hand, :exact))
  expect plate.arcs.filter(arc => arc.sample.depth == 150).map(arc => arc.sample.at.x).sorted()
    == List.filled_by(26, i => 300 + 40 * i)
}

test "strokes that can never be seen make no difference to the scratches" (
  seed: u64,
  detail: Detail,
) {
  // These fill the middle of the plate, so they can't slide out from behind the wall.
  strokes = scribbles(seed, 12, 8).map(it => Stroke {
    name: it.name,
    points: it.points.map(at => point(600 + at.x / 4, 450 + at.y / 4)),
    depth: it.depth,
  })

  wall = solid(box(200, 200, 1400, 1000, depth: 0))
  in_front = [wall] + strokes.filter(it => it.depth > 0)
  behind = strokes.filter(it => it.depth < -5)
  expect etch(Drawing { strokes: behind + in_front }, Settings(detail, :exact)).arcs
    == etch(Drawing { strokes: in_front }, Settings(detail, :exact)).arcs
}

test "a line's arcs take the nearest step as their radius, and still pass through its points" {
  for (depth, step, stepped) in [
    (130, DepthStep.exact, 130),
    (130, :two_mm, 140),
    (-130, :two_mm, -140),
    (130, :five_mm, 150),
    (-24, :five_mm, 1),
  ] {
    wire = line(point(400, 600), point(1200, 600), depth)
    plate = etch(Drawing { strokes: [wire] }, Settings(:by_hand, step))
    expect depths(plate) == List.filled(21, stepped)
    expect plate.arcs.map(arc => arc.place_at(0.0)).sorted_by(it => it.nearest_point().x)
      == List.filled_by(21, i => point(400 + 40 * i, 600).vector())
  }
}

test "a leaning line becomes a staircase, with nicks where it meets the surface" {
  ramp = Stroke { ..line(point(200, 600), point(1400, 600), depth: 0), lean_across: 20 }
  expect depths(etch(Drawing { strokes: [ramp] }, Settings(:by_hand, :five_mm)))
    == [(-100, 6), (-50, 6), (1, 7), (50, 6), (100, 6)].flat_map(it => List.filled(it.1, it.0))
}

test "two corners that come to the same arc get it once, and the one drawn nearer keeps it" {
  (far, near) = (dot(point(800, 600), depth: 90), dot(point(800, 600), depth: 110))
  for drawing in [Drawing { strokes: [far, near] }, Drawing { strokes: [near, far] }] {
    expect depths(etch(drawing, Settings(:by_hand, :exact))) == [90, 110]
    expect depths(etch(drawing, Settings(:by_hand, :two_mm))) == [100, 120]
    plate = etch(drawing, Settings(:by_hand, :five_mm))
    expect plate.arcs.map(arc => arc.sample.drawn_depth()) == [110] and plate.crowded_out == 1
  }
}

test "lines that go to the same step are scratched once" {
  strokes = [80, 120].map(depth => line(point(400, 600), point(600, 600), depth))
  expect etch(Drawing { strokes }, Settings(:medium, :exact)).arcs.size == 22
  plate = etch(Drawing { strokes }, Settings(:medium, :five_mm))
  expect plate.arcs.size == 11 and plate.crowded_out == 11
}
