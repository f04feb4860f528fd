import ./drawing { Drawing, Stroke }
import ./helpers { box, depths, dot, line, point, scribbles, solid }
import ./plate { etch }
import ./settings { Settings }
import ./shapes

// Points at the same spot and different depths, which crowd their patch without coinciding.
fn stack(count: Int, x: Int, is_corner: Bool) -> List<Sample> {
  List.filled_by(count, i => Sample { at: point(x, 40), depth: 10 + 10 * i, is_corner })
}

test "a crowded patch keeps its corners, even those that were drawn last" {
  kept = thin(stack(30, 10, false) + stack(4, 60, true), :medium)
  expect kept == stack(4, 60, true) + stack(6, 10, false)
}

test "a patch that has too many corners keeps no plain point" {
  expect thin(stack(3, 10, false) + stack(12, 60, true), :medium) == stack(10, 60, true)
}

test "a full patch costs the next one nothing" {
  kept = thin(stack(12, 79, true) + stack(3, 80, false), :medium)
  expect kept == stack(10, 79, true) + stack(3, 80, false)
}

test "a patch is a square that's four points wide, at each detail" {
  for (detail, side) in [(Detail.fine, 48), (:medium, 80), (:by_hand, 160)] {
    crowd = List.filled_by(10, i => Sample { at: point(side, side), depth: 20 + 20 * i })
    for x in [side - 1, side, 2 * side - 1, 2 * side] {
      for y in [side - 1, side, 2 * side - 1, 2 * side] {
        is_in_patch = x / side == 1 and y / side == 1
        kept = thin(crowd + [Sample { at: point(x, y), depth: -100 }], detail)
        expect kept.size == if is_in_patch { 10 } else { 11 }
      }
    }
  }
}

test "a plain point gives way to a corner in the same place, but not to one at another depth" {
  plain = Sample { at: point(40, 40), depth: 100 }
  corner = Sample { at: point(46, 34), depth: 106, is_corner: true }
  expect thin([plain, corner], :medium) == [corner]
  expect thin([plain, Sample { ..corner, depth: 107 }], :medium).size == 2
  expect thin([plain, Sample { ..corner, at: point(47, 40) }], :medium).size == 2
  expect thin([plain, Sample { ..corner, at: point(40, 33) }], :medium).size == 2
}

test "a point is right beside another if it's within a third of the spacing" {
  first = Sample { at: point(10, 10), depth: 100 }
  for (detail, reach) in [(Detail.fine, 4), (:medium, 6), (:by_hand, 13)] {
    expect thin([first, Sample { ..first, at: point(10 + reach, 10) }], detail).size == 1
    expect thin([first, Sample { ..first, at: point(11 + reach, 10) }], detail).size == 2
  }
}

test "corners that are a hair apart are both kept, and identical ones are kept once" {
  corner = Sample { at: point(40, 40), depth: 100, is_corner: true }
  beside = Sample { ..corner, at: point(41, 40) }
  expect thin([corner, beside, corner], :by_hand) == [corner, beside]
}

test "a line that's drawn twice is scratched once" {
  stroke = line(point(400, 600), point(600, 600))
  plate = etch(Drawing { strokes: [stroke, stroke] }, Settings(:medium, :exact))
  expect plate.arcs.size == 11 and plate.crowded_out == 11 and plate.glints(12.3).size == 11
}

test "lines that go to the same step are scratched once" {
  strokes = [80, 120].map(depth => line(point(400, 600), point(600, 600), depth))
  expect etch(Drawing { strokes }, Settings(:medium, :exact)).arcs.size == 22
  plate = etch(Drawing { strokes }, Settings(:medium, :five_mm))
  expect plate.arcs.size == 11 and plate.crowded_out == 11
}

test "two corners that come to the same arc get it once, and the one drawn nearer keeps it" {
  (far, near) = (dot(point(800, 600), depth: 90), dot(point(800, 600), depth: 110))
  for drawing in [Drawing { strokes: [far, near] }, Drawing { strokes: [near, far] }] {
    expect depths(etch(drawing, Settings(:by_hand, :exact))) == [90, 110]
    expect depths(etch(drawing, Settings(:by_hand, :two_mm))) == [100, 120]
    plate = etch(drawing, Settings(:by_hand, :five_mm))
    expect plate.arcs.map(arc => arc.sample.drawn_depth()) == [110] and plate.crowded_out == 1
  }
}

test "a pile of lines thins out evenly, and keeps all their ends" {
  strokes = List.filled_by(5, i => line(point(400, 600), point(1200, 600), depth: 50 + 50 * i))
  samples = etch(Drawing { strokes }, Settings(:medium, :exact)).arcs.map(arc => arc.sample)
  expect samples.count(it => it.is_corner) == 10
  for stroke in strokes {
    own = samples.filter(it => it.depth == stroke.depth).map(it => it.at.x).sorted()
    expect own == List.filled_by(21, i => 400 + 40 * i)
  }
}

test "a crowd of farther lines doesn't squeeze out the nearest" {
  strokes = List.filled_by(30, i => line(point(400, 600), point(1200, 600), depth: 10 + 10 * i))
  nearest =
    etch(Drawing { strokes }, Settings(:medium, :exact)).arcs.filter(arc => arc.sample.depth == 300)
  expect nearest.size == 11
}

test "stars that a solid always hides cut no hole in a line that's in front of it" {
  wall = solid(box(200, 200, 1400, 1000, depth: 100))
  wire = line(point(300, 560), point(1300, 560), depth: 150)
  stars = List.filled_by(4, i => {
    places = shapes.star(point(560 + 160 * i, 560).vector(), 70.0, 70.0)
    Stroke { name: "Star", points: shapes.outline(places, is_closed: true), is_closed: true }
  })

  plate = etch(Drawing { strokes: stars + [wall, wire] }, Settings(:by_hand, :exact))
  expect plate.arcs.filter(arc => arc.sample.depth == 150).map(arc => arc.sample.at.x).sorted()
    == List.filled_by(26, i => 300 + 40 * i)
}

test "strokes that can never be seen make no difference to the scratches" (
  seed: u64,
  detail: Detail,
) {
  // These fill the middle of the plate, so they can't slide out from behind the wall.
  strokes = scribbles(seed, 12, 8).map(it => Stroke {
    name: it.name,
    points: it.points.map(at => point(600 + at.x / 4, 450 + at.y / 4)),
    depth: it.depth,
  })

  wall = solid(box(200, 200, 1400, 1000, depth: 0))
  in_front = [wall] + strokes.filter(it => it.depth > 0)
  behind = strokes.filter(it => it.depth < -5)
  expect etch(Drawing { strokes: behind + in_front }, Settings(detail, :exact)).arcs
    == etch(Drawing { strokes: in_front }, Settings(detail, :exact)).arcs
}
