import ./drawing { Stroke }
import ./geometry { Point }
import ./helpers { box, depths, dot, favored, grid, line, point, scribbles, solid }
import ./sampling { Detail, Sample }
import ./shapes

test "a blank drawing has no scratches and no glints" {
  blank = Plate { step: :exact }
  expect etch(Drawing {}, Settings(:fine, :exact)) == blank and blank.glints(0.0).is_empty()
}

test "a line that's drawn twice is scratched once" {
  stroke = line(point(400, 600), point(600, 600))
  plate = etch(Drawing { strokes: [stroke, stroke] }, Settings(:medium, :exact))
  expect plate.arcs.size == 11 and plate.crowded_out == 11 and plate.glints(12.3).size == 11
}

test "every stroke of a full plate gets its arcs" {
  plate = etch(Drawing { strokes: grid().map(at => dot(at)) }, Settings(:fine, :exact))
  expect plate.arcs.map(arc => arc.sample.at) == grid() and plate.crowded_out == 0
  expect plate.glints(-40.0).size == 100 and plate.glints(40.0).size == 100
}

test "a pile of lines thins out evenly, and keeps all their ends" {
  strokes = List.filled_by(5, i => line(point(400, 600), point(1200, 600), depth: 50 + 50 * i))
  samples = etch(Drawing { strokes }, Settings(:medium, :exact)).arcs.map(arc => arc.sample)
  expect samples.count(it => it.is_corner) == 10
  for stroke in strokes {
    own = samples.filter(it => it.depth == stroke.depth).map(it => it.at.x).sorted()
    expect own == List.filled_by(21, i => 400 + 40 * i)
  }
}

test "a crowd of farther lines doesn't squeeze out the nearest" {
  strokes = List.filled_by(30, i => line(point(400, 600), point(1200, 600), depth: 10 + 10 * i))
  nearest =
    etch(Drawing { strokes }, Settings(:medium, :exact)).arcs.filter(arc => arc.sample.depth == 300)
  expect nearest.size == 11
}

test "stars that a solid always hides cut no hole in a line that's in front of it" {
  wall = solid(box(200, 200, 1400, 1000, depth: 100))
  wire = line(point(300, 560), point(1300, 560), depth: 150)
  stars = List.filled_by(4, i => {
    places = shapes.star(point(560 + 160 * i, 560).vector(), 70.0, 70.0)
    Stroke { name: "Star", points: shapes.outline(places, is_closed: true), is_closed: true }
  })

  plate = etch(Drawing { strokes: stars + [wall, wire] }, Settings(:by_hand, :exact))
  expect plate.arcs.filter(arc => arc.sample.depth == 150).map(arc => arc.sample.at.x).sorted()
    == List.filled_by(26, i => 300 + 40 * i)
}

test "strokes that can never be seen make no difference to the scratches" (
  seed: u64,
  detail: Detail,
) {
  // These fill the middle of the plate, so they can't slide out from behind the wall.
  strokes = scribbles(seed, 12, 8).map(it => Stroke {
    name: it.name,
    points: it.points.map(at => point(600 + at.x / 4, 450 + at.y / 4)),
    depth: it.depth,
  })

  wall = solid(box(200, 200, 1400, 1000, depth: 0))
  in_front = [wall] + strokes.filter(it => it.depth > 0)
  behind = strokes.filter(it => it.depth < -5)
  expect etch(Drawing { strokes: behind + in_front }, Settings(detail, :exact)).arcs
    == etch(Drawing { strokes: in_front }, Settings(detail, :exact)).arcs
}

test "a line's arcs take the nearest step as their radius, and still pass through its points" {
  for (depth, step, stepped) in [
    (130, DepthStep.exact, 130),
    (130, :two_mm, 140),
    (-130, :two_mm, -140),
    (130, :five_mm, 150),
    (-24, :five_mm, 1),
  ] {
    wire = line(point(400, 600), point(1200, 600), depth)
    plate = etch(Drawing { strokes: [wire] }, Settings(:by_hand, step))
    expect depths(plate) == List.filled(21, stepped)
    expect plate.arcs.map(arc => arc.place_at(0.0)).sorted_by(it => it.nearest_point().x)
      == List.filled_by(21, i => point(400 + 40 * i, 600).vector())
  }
}

test "a leaning line becomes a staircase, with nicks where it meets the surface" {
  ramp = Stroke { ..line(point(200, 600), point(1400, 600), depth: 0), lean_across: 20 }
  expect depths(etch(Drawing { strokes: [ramp] }, Settings(:by_hand, :five_mm)))
    == [(-100, 6), (-50, 6), (1, 7), (50, 6), (100, 6)].flat_map(it => List.filled(it.1, it.0))
}

test "two corners that come to the same arc get it once, and the one drawn nearer keeps it" {
  (far, near) = (dot(point(800, 600), depth: 90), dot(point(800, 600), depth: 110))
  for drawing in [Drawing { strokes: [far, near] }, Drawing { strokes: [near, far] }] {
    expect depths(etch(drawing, Settings(:by_hand, :exact))) == [90, 110]
    expect depths(etch(drawing, Settings(:by_hand, :two_mm))) == [100, 120]
    plate = etch(drawing, Settings(:by_hand, :five_mm))
    expect plate.arcs.map(arc => arc.sample.drawn_depth()) == [110] and plate.crowded_out == 1
  }
}

test "lines that go to the same step are scratched once" {
  strokes = [80, 120].map(depth => line(point(400, 600), point(600, 600), depth))
  expect etch(Drawing { strokes }, Settings(:medium, :exact)).arcs.size == 22
  plate = etch(Drawing { strokes }, Settings(:medium, :five_mm))
  expect plate.arcs.size == 11 and plate.crowded_out == 11
}

test "a favored line keeps its points, and a nearer one that runs along it keeps just its ends" {
  near = line(point(400, 600), point(1200, 600), depth: 100)
  far = line(point(400, 610), point(1200, 610), depth: 90)
  for (second, at_10, at_9) in [(far, 21, 2), (favored(far), 2, 21)] {
    plate = etch(Drawing { strokes: [near, second] }, Settings(:by_hand, :exact))
    expect depths(plate) == List.filled(at_9, 90) + List.filled(at_10, 100)
    expect plate.crowded_out == 19
  }
}

test "a favored line gives way to other strokes' corners, whether one is beside it or ten fill a patch" {
  wire = favored(line(point(400, 600), point(1200, 600)))
  beside = dot(point(441, 600))
  pile = List.filled_by(10, i => dot(point(810 + i, 500)))
  plate = etch(Drawing { strokes: [wire, beside] + pile }, Settings(:by_hand, :exact))
  expect plate.arcs.count(arc => arc.sample.is_corner) == 13 and plate.crowded_out == 5
  expect not plate.arcs.any(arc => arc.sample.at.x is 440 | 800 | 840 | 880 | 920)
}

test "of two corners that come to the same arc, a favored one keeps it" {
  (far, near) = (favored(dot(point(800, 600), depth: 90)), dot(point(800, 600), depth: 110))
  plate = etch(Drawing { strokes: [near, far] }, Settings(:by_hand, :five_mm))
  expect plate.arcs.map(arc => arc.sample.drawn_depth()) == [90] and plate.crowded_out == 1
}

test "a nearer solid hides a favored line as it does any other" {
  wall = solid(box(600, 400, 1000, 800, depth: 120))
  wire = favored(line(point(220, 600), point(1380, 600), depth: 80))
  plate = etch(Drawing { strokes: [wall, wire] }, Settings(:by_hand, :five_mm))
  expect depths(plate) == List.filled(60, 100)
  expect (plate.hidden, plate.trimmed_count(), plate.crowded_out) == (10, 0, 0)
}

// Six strokes that are close enough, across and in depth, to crowd each other at any detail. Each
// bit of `favors` says whether one of them is favored.
fn tangle(seed: u64, detail: Detail, favors: u8) -> Drawing {
  strokes = scribbles(seed, 6, 5)
  Drawing {
    strokes: List.filled_by(6, i => Stroke {
      ..strokes[i],
      points: strokes[i].points.map(
        at => point(500 + at.x * detail.spacing / 100, 400 + at.y * detail.spacing / 100)
      ),
      depth: strokes[i].depth / 8,
      lean_across: strokes[i].lean_across / 8,
      lean_down: strokes[i].lean_down / 8,
      is_favored: ((favors >> i) & 1) == 1,
    }),
  }
}

fn patch_at(at: Point, detail: Detail) -> (Int, Int) {
  (at.x / (4 * detail.spacing), at.y / (4 * detail.spacing))
}

// The model puts all the points in one queue, and compares each with every one that's been kept.
fn kept_by_model(drawing: Drawing, settings: Settings) -> List<Sample> {
  (detail, step) = (settings.detail, settings.step)
  in_the_way = solids.solids_in(drawing, step)
  var queue = List<(Sample, Bool)>(), kept = List<Sample>()
  for stroke in drawing.strokes {
    for drawn in sampling.sample(stroke, detail) {
      if arcs.can_show(drawn.stepped(step), in_the_way) {
        queue.push((drawn.stepped(step), stroke.is_favored))
      }
    }
  }

  queue.sort_by(
    ((it, is_favored)) => (not it.is_corner, not is_favored, -it.rank, -it.drawn_depth())
  )
  for (next, _) in queue {
    neighbors = kept.filter(it => patch_at(it.at, detail) == patch_at(next.at, detail))
    gaps = neighbors.map(
      it => max(
        (it.depth - next.depth).abs(),
        max((it.at.x - next.at.x).abs(), (it.at.y - next.at.y).abs()),
      )
    )
    if neighbors.size < 10
        and gaps.all(gap => if next.is_corner { gap > 0 } else { 3 * gap > detail.spacing }) {
      kept.push(next)
    }
  }

  kept
}

test "the room goes to corners and then to plain points, and to favored strokes first in each" (
  seed: u64,
  settings: Settings,
  favors: u8,
) {
  drawing = tangle(seed, settings.detail, favors)
  expect etch(drawing, settings).arcs.map(arc => arc.sample) == kept_by_model(drawing, settings)
}

test "favoring every stroke is the same as favoring none" (seed: u64, settings: Settings) {
  expect etch(tangle(seed, settings.detail, 255), settings)
    == etch(tangle(seed, settings.detail, 0), settings)
}

test "Favor changes no arc in a patch where nothing is crowded out" (
  seed: u64,
  settings: Settings,
  favors: u8,
) {
  drawing = tangle(seed, settings.detail, 0)
  (before, after) = (etch(drawing, settings), etch(tangle(seed, settings.detail, favors), settings))
  in_the_way = solids.solids_in(drawing, settings.step)
  visible = candidates(drawing, settings).filter(it => arcs.can_show(it, in_the_way))
  for patch in Set.of(visible.map(it => patch_at(it.at, settings.detail))) {
    had = before.arcs.filter(arc => patch_at(arc.sample.at, settings.detail) == patch)
    if had.size < visible.count(it => patch_at(it.at, settings.detail) == patch) { continue }
    has = after.arcs.filter(arc => patch_at(arc.sample.at, settings.detail) == patch)
    expect has.size == had.size and had.all(arc => has.has(arc))
  }

  expect after.hidden == before.hidden
}
