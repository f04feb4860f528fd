import random
import test_tabs { css }

import ./drawing { Drawing, Stroke, max_stroke_points }
import ./geometry { Point }
import ./helpers {
  Mouse, circle, corners_of, drawn, follows, has_corners, middle, penned, point, shading, toward,
  vectors,
}
import ./loops { as_loop }
import ./page_helpers { draw, mouse_in, open_by_hand, saved_strokes, tally }
import ./plate
import ./settings { Settings }
import ./shapes { Shape }

test "a curve passes near everywhere that the pointer went" (first: Point, rest: List<Point>) {
  expect_kept([first] + rest)
}

test "so does a small one that ends where it began" (places: List<(u8, u8)>) {
  between = places.map(((x, y)) => point(Int(x) % 80, Int(y) % 80))
  expect_kept([point(40, 40)] + between + [point(40, 40)])
}

fn expect_kept(trail: [Point]) {
  stroke = drawn(:curve, trail)
  path = stroke.path().map(it => it.vector())

  // A loop's overshoot is dropped, and all of that is within 24 mm of its start.
  gaps = trail.map(it => (it.vector() - trail[0].vector()).length())
  has_overshot = stroke.is_closed and gaps[gaps.size - 1] > 40.0
  kept = if has_overshot {
    (gaps.find_last_where(gap => gap > 240.0) else 0) + 1
  } else {
    trail.size
  }

  for visited in trail[..kept] {
    var nearest = (visited.vector() - path[0]).length()
    for i in 1..path.size {
      nearest = min(nearest, visited.vector().distance_to_segment(path[i - 1], path[i]))
    }

    expect nearest <= 10.0
  }
}

// A pen that wanders, with moves and turns of every size. It may get as far as the plate's edges.
fn scrawl(seed: u64, moves: Int) -> List<Vector> {
  var dice = random.new(seed), places: List<Vector> = [middle], heading = 0.0
  (longest, sharpest) = ([4.0, 12.0, 40.0, 150.0][dice.below(4)], 180.0 * dice.float())
  for _ in 0..moves {
    heading += sharpest * (2.0 * dice.float() - 1.0)
    next = places[places.size - 1] + toward(heading) * longest * dice.float()
    places.push(next.nearest_point().vector())
  }

  places
}

fn expect_faithful(places: [Vector]) {
  outcome = Shape.curve.trace(places.map(it => it.nearest_point()))
  :made(stroke) = outcome else {
    expect outcome == :full and places.size > max_stroke_points / 2
    return
  }

  expect follows(stroke, as_loop(places).map(round => round + [round[0]]) else places)
}

test "a stroke stays within 1 mm of any trail, and leaves out only an overshoot" (seed: u64) {
  expect_faithful(scrawl(seed, 60))
}

test "so does a long one, unless it's full" {
  seed = each(0..40)
  expect_faithful(scrawl(u64(seed), 300 + 50 * seed))
}

test "a shaky hand makes no corners of its own" {
  along = List.filled_by(50, i => point(100 + 4 * i, 100 + 2 * (i % 2)))
  down = List.filled_by(50, i => point(300 + 2 * (i % 2), 100 + 4 * i))
  expect corners_of(drawn(:curve, along + down)).size == 3
}

test "between long moves, a turn of 39° is rounded off and one of 41° is a corner" {
  for (degrees, count) in [(39.0, 2), (41.0, 3)] {
    path = [middle - toward(0.0) * 500.0, middle, middle + toward(degrees) * 500.0]
    expect corners_of(penned(path)).size == count
  }
}

test "a hand that rests and trembles by a pixel neither makes a corner nor loses one" (seed: u64) {
  var dice = random.new(seed)
  tremor = List.filled_by(dice.below(60), _ => {
    middle + Vector { x: F64(2 * dice.below(2)), y: F64(2 * dice.below(2)) }
  })

  (start, degrees) = (middle - toward(0.0) * 200.0, [0.0, 90.0, 150.0][dice.below(3)])
  end = middle + toward(degrees) * 200.0
  stroke = penned([start, middle] + tremor + [end])
  expect has_corners(stroke, if degrees == 0.0 { [start, end] } else { [start, middle, end] })
}

// A mouse in any window down to 568 by 320, where a pixel is 0.59 mm. Half of them are slow, and
// the rest go up to 4 mm in a move.
fn some_mouse(edit dice: random.Rng) -> Mouse {
  pixel = 1.0 + 4.9 * dice.float()
  origin = Vector { x: dice.float(), y: dice.float() } * pixel
  stride = dice.float() * if dice.below(2) == 0 { pixel } else { 40.0 }
  Mouse { pixel, origin, stride }
}

test "straight runs and curves of 10 mm or more have no corners but their ends" (seed: u64) {
  var dice = random.new(seed), path: List<Vector> = [middle]
  var heading = 360.0 * dice.float()
  for _ in 0..4 {
    bend = [0.0, 1.0, -1.0, dice.float()][dice.below(4)] / 100.0
    for _ in 0..20 + dice.below(120) {
      heading += bend.to_degrees()
      path.push(path[path.size - 1] + toward(heading))
    }
  }

  places = some_mouse(edit dice).follow(path)
  expect has_corners(penned(places), [places[0], places[places.size - 1]])
}

test "nor has a circle, even where it joins up" (seed: u64) {
  var dice = random.new(seed)
  radius = 100.0 + 450.0 * dice.float().pow(4.0)
  start = 360.0 * dice.float()

  // It stops a little short of its start, or overshoots.
  past = if dice.below(2) == 0 { -15.0 * dice.float() } else { 50.0 + 100.0 * dice.float() }
  degrees = 360.0 + (past / radius).to_degrees()
  path = List.filled_by(361, i => middle + toward(start + degrees * F64(i) / 360.0) * radius)
  stroke = penned(some_mouse(edit dice).follow(path))
  expect stroke.is_closed and corners_of(stroke) == []
}

test "each turn of 75° or more is one corner, however slowly it's drawn" (seed: u64) {
  var dice = random.new(seed), path: List<Vector> = [middle]
  var heading = 360.0 * dice.float()
  for _ in 0..3 {
    path.push(path[path.size - 1] + toward(heading) * (60.0 + 130.0 * dice.float()))
    heading += (75.0 + 105.0 * dice.float()) * if dice.below(2) == 0 { 1.0 } else { -1.0 }
  }

  // A path that comes back to its start would be closed.
  if middle.distance_to_path(path[1..]) < 50.0 { return }
  mouse = Mouse { ..some_mouse(edit dice), stride: 0.0 }
  expect has_corners(penned(mouse.follow(path)), path)
}

test "a favored ring keeps its arcs when a circle is drawn inside it, a pixel at a time"
    with test_tabs {
  set_time_limit(180s)
  tab = open_by_hand(1366, 650)
  tab.click("Ring")
  draw(tab, [(680, 480), (920, 720)])
  tab.type("Depth", "200")
  tab.click("Favor")
  expect tally(tab) == "19 arcs"
  tab.click("Pen")
  for i, place in mouse_in(tab).follow(circle(100.0)) {
    tab.point_at(css(".overlay"), place.x, place.y)
    if i == 0 { tab.pointer_down() }
  }

  tab.pointer_up()
  strokes = saved_strokes(tab)
  expect strokes[1].is_closed and corners_of(strokes[1]) == []
  expect plate.etch(Drawing { strokes }, Settings(:by_hand, :exact)).arcs
      .count(it => it.radius() == 200)
    == 19
}

// A page test takes a minute over a thousand moves, so this takes only the pixels from the page.
// One mouse goes across and down in turn, and the other may do both at once.
fn drawn_slowly(width: Int, height: Int, path: [Vector]) -> List<Stroke> {
  slow = mouse_in(open_by_hand(width, height))
  [slow, Mouse { ..slow, stride: 0.9 * slow.pixel }].map(mouse => penned(mouse.follow(path)))
}

test "a circle that's drawn a pixel at a time is a loop with no corners, and evenly scratched"
    with test_tabs {
  (width, height, radius, fewest, most) =
    each((1366, 650, 100.0, 15, 17), (1024, 700, 400.0, 61, 65), (390, 800, 400.0, 61, 65))
  for stroke in drawn_slowly(width, height, circle(radius)) {
    expect stroke.is_closed and corners_of(stroke) == []
    etched =
      plate.etch(Drawing { strokes: [Stroke { ..stroke, depth: 150 }] }, Settings(:by_hand, :exact))
    expect fewest <= etched.arcs.size <= most and etched.crowded_out == 0
  }
}

test "a zigzag that's drawn a pixel at a time has just the corners that were drawn" with test_tabs {
  zigzag = vectors([(400, 400), (600, 700), (800, 400), (1000, 700)])
  for stroke in drawn_slowly(1366, 768, zigzag) { expect has_corners(stroke, zigzag) }
}

test "300 passes of shading are all kept, even a pixel at a time" with test_tabs {
  set_time_limit(120s)
  (width, height) = each((1366, 768), (390, 800))
  turns = vectors(shading(300))
  expect has_corners(penned(turns), turns)
  for stroke in drawn_slowly(width, height, turns) { expect has_corners(stroke, turns) }
}
