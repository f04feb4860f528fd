import random

import ./helpers {
  Mouse, circling, corners_of, drawn, has_corners, length_of, penned, point, shading, toward,
  vectors, width_by_pairs,
}
import ./drawing { max_stroke_points }
import ./geometry
import ./sampling

fn corner_count(stroke: Stroke) -> Int { sampling.sample(stroke, :fine).count(it => it.is_corner) }

test "a box, a ring and a star are dragged out from corner to corner" {
  trail = [point(500, 400), point(0, 0), point(100, 200)]
  expect drawn(:line, trail).points == [point(500, 400), point(100, 200)]
  expect drawn(:box, trail).points
    == [point(500, 400), point(100, 400), point(100, 200), point(500, 200)]
  expect geometry.Bounds.around(drawn(:ring, trail).points)
    == geometry.Bounds { left: 100, top: 200, right: 500, bottom: 400 }
  expect Shape.all.map(shape => corner_count(drawn(shape, trail))) == [3, 2, 4, 0, 10]
}

test "a click makes a dot with the pen, and nothing with another shape" {
  expect drawn(:curve, [point(9, 9), point(9, 9)]).points == [point(9, 9)]
  expect Shape.box.trace([point(9, 9), point(12, 12)]) == :too_short
}

test "a shaky hand makes no corners of its own" {
  along = List.filled_by(50, i => point(100 + 4 * i, 100 + 2 * (i % 2)))
  down = List.filled_by(50, i => point(300 + 2 * (i % 2), 100 + 4 * i))
  expect corner_count(drawn(:curve, along + down)) == 3
}

test "a curve closes if it comes back to its start, unless it never left" {
  expect drawn(:curve, [point(0, 0), point(200, 0), point(200, 200), point(20, 20)]).is_closed
  expect not drawn(:curve, [point(0, 0), point(200, 0), point(200, 200), point(50, 50)]).is_closed
  expect not drawn(:curve, [point(0, 0), point(30, 0), point(30, 30)]).is_closed
}

test "a small open curve that ends just where it began keeps its last side" {
  speck = [point(0, 2), point(2, 5), point(5, 0), point(2, 0), point(0, 2)]
  triangle = [point(100, 100), point(170, 100), point(135, 160), point(100, 100)]
  for trail in [speck[..], triangle[..]] {
    expect not drawn(:curve, trail).is_closed and drawn(:curve, trail).points.last() == trail.last()
  }
}

test "a curve holds 400 points, and a longer one isn't squeezed in" {
  turns = shading(400).map(((x, y)) => point(x, y))
  expect drawn(:curve, turns[..400]).points == turns[..400]
  expect Shape.curve.trace(turns) == :full
}

test "a curve passes near everywhere that the pointer went" (first: Point, rest: List<Point>) {
  expect_kept([first] + rest)
}

test "so does a small one that ends where it began" (places: List<(u8, u8)>) {
  between = places.map(((x, y)) => point(Int(x) % 80, Int(y) % 80))
  expect_kept([point(40, 40)] + between + [point(40, 40)])
}

fn expect_kept(trail: [Point]) {
  stroke = drawn(:curve, trail)
  path = stroke.path().map(it => it.vector())

  // A loop's overshoot is dropped, and all of that is within 24 mm of its start.
  gaps = trail.map(it => (it.vector() - trail[0].vector()).length())
  has_overshot = stroke.is_closed and gaps[gaps.size - 1] > 40.0
  kept = if has_overshot {
    (gaps.find_last_where(gap => gap > 240.0) else 0) + 1
  } else {
    trail.size
  }

  for visited in trail[..kept] {
    var nearest = (visited.vector() - path[0]).length()
    for i in 1..path.size {
      nearest = min(nearest, visited.vector().distance_to_segment(path[i - 1], path[i]))
    }

    expect nearest <= 10.0
  }
}

test "a circle closes if it runs up to 24 mm past its start, however fast it's drawn" {
  for step in [3, 30, 110] {
    for past in 0..=400 by 5 {
      trail = circling(1257 + past, step: step)
      stroke = drawn(:curve, trail)
      if past < 240 { expect stroke.is_closed }
      if 45 < past < 240 { expect length_of(stroke.path()).is_near(1257.0, 20.0) }
      if past > 245 {
        expect not stroke.is_closed and stroke.points.last() == trail.last()
      }
    }
  }
}

test "a pen that trembles before it sets off can still overshoot" {
  resting = List.filled_by(300, i => point(800 + 2 * (i % 2), 400 + 3 * (i % 3)))
  expect drawn(:curve, resting + circling(1257 + 200)).is_closed
}

test "a figure of eight keeps both its halves, though it came closest to its start between them" {
  left = [point(800, 600), point(500, 300), point(500, 900), point(800, 600)]
  right = [point(1100, 300), point(1100, 880), point(720, 500)]
  expect drawn(:curve, left[..] + right).points
    == [left[0], left[1], left[2], right[0], right[1], point(810, 590)]
}

test "a curve that ends near its start keeps its end, even if it's just past it" {
  trail = circling(1257 + 30)
  expect drawn(:curve, trail).is_closed and drawn(:curve, trail).points.last() == trail.last()
}

test "the limits of an overshoot are 8, 4 and 20 mm" {
  // Each has gone 8.1 or 8 mm from its start.
  for (reach, closes) in [(81, true), (80, false)] {
    trail = [point(0, 0), point(reach, 0), point(30, 70), point(0, 0), point(60, 0)]
    expect drawn(:curve, trail).is_closed == closes
  }

  // Each comes back beside its start, and runs on along its first side.
  square = [point(100, 100), point(500, 100), point(500, 500), point(100, 500)]
  for (beside, on, closes) in [(40, 200, true), (41, 200, false), (0, 240, true), (0, 241, false)] {
    trail = square[..] + [point(100, 100 + beside), point(100 + on, 100 + beside)]
    expect drawn(:curve, trail).is_closed == closes
  }
}

test "an overshoot is dropped from a loop that's 5.1 mm wide, and not from one of 5 mm" {
  for (width, closes) in [(51, true), (50, false)] {
    places = vectors([(0, 0), (300, 0), (300, width), (0, width), (0, 0), (100, 0)])
    expect penned(places).is_closed == closes
  }

  // These slant, and are 5.5 and 5 mm wide.
  for (fifth, closes) in [(11, true), (10, false)] {
    side = Vector { x: -3.0, y: 4.0 } * F64(fifth)
    (start, far) = (middle, middle + Vector { x: 240.0, y: 180.0 })
    expect penned([start, far, far + side, start + side, start, (start + far) / 2.0]).is_closed
      == closes
  }
}

// A place that the pen passed, on its way to `trail[next]`.
data Passing { place: Vector, next: Int }

// A slow model of the rule, which follows the pen a tenth of a millimeter at a time. It gives each
// place where the pen is back within `gap` of its start, and stays that near its first 20 mm.
fn returns(trail: [Point], gap: F64) -> List<Passing> {
  start = trail[0].vector()
  var passed = List<Passing>(), beginning = List<Vector>()
  for next in 1..trail.size {
    (from, to, before) = (trail[next - 1].vector(), trail[next].vector(), length_of(trail[..next]))
    parts = (to - from).length().ceil().to_int_clamped(low: 1)
    for part in 0..=parts {
      place = from + (to - from) * (F64(part) / F64(parts))
      passed.push(Passing { place, next })
      if before + (place - from).length() <= 200.0 { beginning.push(place) }
    }
  }

  left = passed.find_where(it => (it.place - start).length() > 80.0) else return []
  strayed = passed.find_last_where(it => beginning.all(early => (it.place - early).length() > gap))
  passed[max(left, strayed else 0)..].filter(it => (it.place - start).length() <= gap)
}

// A few long, quick moves, many of which end near the start or near the first of them.
fn wandering(seed: u64) -> List<Point> {
  var dice = random.new(seed), trail: List<Point> = [point(800, 600)]
  for _ in 0..3 + dice.below(6) {
    (near, reach) = match dice.below(3) {
      0 => (trail[0], 50)
      1 => (trail[min(1, trail.size - 1)], 50)
      else => (trail[0], 170)
    }

    next = point(near.x - reach + dice.below(2 * reach), near.y - reach + dice.below(2 * reach))

    // The model measures every move, and doesn't allow for a hand that shakes.
    if length_of([trail[trail.size - 1], next]) >= 10.0 { trail.push(next) }
  }

  trail
}

// Whether a stroke and a trail are everywhere within a millimeter of each other.
fn follows(stroke: Stroke, trail: [Vector]) -> Bool {
  path = stroke.path().map(it => it.vector())
  path.all(at => at.distance_to_path(trail) <= 10.0)
    and trail.all(place => place.distance_to_path(path) <= 10.0)
}

test "a curve closes just when the model says, and at its closest return" (seed: u64) {
  trail = wandering(seed)
  (stroke, places) = (drawn(:curve, trail), trail.map(it => it.vector()))
  gaps = places.map(place => (place - places[0]).length())

  // The model is only good to a step or so, so it's asked with a little less room and a little
  // more.
  (surely, perhaps) = (returns(trail, 39.0), returns(trail, 41.0))
  closest = surely.map(it => (it.place - places[0]).length()).min() else 40.0
  nearest = perhaps.filter(it => (it.place - places[0]).length() <= closest + 0.5)
  expect follows(stroke, as_loop(places).map(round => round + [round[0]]) else places)
  if gaps[gaps.size - 1] <= 40.0 {
    expect stroke.is_closed == gaps.any(gap => gap > 80.0)
    expect (as_loop(places) else places) == places
  } else if stroke.is_closed {
    round = as_loop(places) else panic("it's a loop")
    expect width_by_pairs(round) > 49.999
    expect nearest.any(
      it => round[..round.size - 1] == places[..it.next]
        and (round[round.size - 1] - it.place).length() <= 1.5
    )
  } else {
    expect as_loop(places) is none
    expect surely.is_empty()
      or nearest.any(it => width_by_pairs(places[..it.next] + [it.place]) <= 51.0)
  }
}

// A pen that wanders, with moves and turns of every size. It may get as far as the plate's edges.
fn scrawl(seed: u64, moves: Int) -> List<Vector> {
  var dice = random.new(seed), places: List<Vector> = [middle], heading = 0.0
  (longest, sharpest) = ([4.0, 12.0, 40.0, 150.0][dice.below(4)], 180.0 * dice.float())
  for _ in 0..moves {
    heading += sharpest * (2.0 * dice.float() - 1.0)
    next = places[places.size - 1] + toward(heading) * longest * dice.float()
    places.push(next.nearest_point().vector())
  }

  places
}

fn expect_faithful(places: [Vector]) {
  outcome = Shape.curve.trace(places.map(it => it.nearest_point()))
  :made(stroke) = outcome else {
    expect outcome == :full and places.size > max_stroke_points / 2
    return
  }

  expect follows(stroke, as_loop(places).map(round => round + [round[0]]) else places)
}

test "a stroke stays within 1 mm of any trail, and leaves out only an overshoot" (seed: u64) {
  expect_faithful(scrawl(seed, 60))
}

test "so does a long one, unless it's full" {
  seed = each(0..40)
  expect_faithful(scrawl(u64(seed), 300 + 50 * seed))
}

test "nothing is dropped from a stroke that's up to 5 mm wide, at any slant" (seed: u64) {
  var dice = random.new(seed), places = List<Vector>()
  slant = 360.0 * dice.float()
  for _ in 0..4 + dice.below(4) {
    place =
      middle + toward(slant) * 150.0 * dice.float() + toward(slant + 90.0) * 48.0 * dice.float()
    places.push(place.nearest_point().vector())
  }

  stroke = penned(places)
  if stroke.is_closed {
    expect (places[places.size - 1] - places[0]).length() <= 40.0
    places.push(places[0])
  }

  expect follows(stroke, places)
}

test "between long moves, a turn of 39° is rounded off and one of 41° is a corner" {
  for (degrees, count) in [(39.0, 2), (41.0, 3)] {
    path = [middle - toward(0.0) * 500.0, middle, middle + toward(degrees) * 500.0]
    expect corners_of(penned(path)).size == count
  }
}

test "a hand that rests and trembles by a pixel neither makes a corner nor loses one" (seed: u64) {
  var dice = random.new(seed)
  tremor = List.filled_by(dice.below(60), _ => {
    middle + Vector { x: F64(2 * dice.below(2)), y: F64(2 * dice.below(2)) }
  })

  (start, degrees) = (middle - toward(0.0) * 200.0, [0.0, 90.0, 150.0][dice.below(3)])
  end = middle + toward(degrees) * 200.0
  stroke = penned([start, middle] + tremor + [end])
  expect has_corners(stroke, if degrees == 0.0 { [start, end] } else { [start, middle, end] })
}

// A mouse in any window down to 568 by 320, where a pixel is 0.59 mm. Half of them are slow, and
// the rest go up to 4 mm in a move.
fn some_mouse(edit dice: random.Rng) -> Mouse {
  pixel = 1.0 + 4.9 * dice.float()
  origin = Vector { x: dice.float(), y: dice.float() } * pixel
  stride = dice.float() * if dice.below(2) == 0 { pixel } else { 40.0 }
  Mouse { pixel, origin, stride }
}

const middle = Vector { x: 800.0, y: 600.0 }

test "straight runs and curves of 10 mm or more have no corners but their ends" (seed: u64) {
  var dice = random.new(seed), path: List<Vector> = [middle]
  var heading = 360.0 * dice.float()
  for _ in 0..4 {
    bend = [0.0, 1.0, -1.0, dice.float()][dice.below(4)] / 100.0
    for _ in 0..20 + dice.below(120) {
      heading += bend.to_degrees()
      path.push(path[path.size - 1] + toward(heading))
    }
  }

  places = some_mouse(edit dice).follow(path)
  expect has_corners(penned(places), [places[0], places[places.size - 1]])
}

test "nor has a circle, even where it joins up" (seed: u64) {
  var dice = random.new(seed)
  radius = 100.0 + 450.0 * dice.float().pow(4.0)
  start = 360.0 * dice.float()

  // It stops a little short of its start, or overshoots.
  past = if dice.below(2) == 0 { -15.0 * dice.float() } else { 50.0 + 100.0 * dice.float() }
  degrees = 360.0 + (past / radius).to_degrees()
  path = List.filled_by(361, i => middle + toward(start + degrees * F64(i) / 360.0) * radius)
  stroke = penned(some_mouse(edit dice).follow(path))
  expect stroke.is_closed and corners_of(stroke) == []
}

test "each turn of 75° or more is one corner, however slowly it's drawn" (seed: u64) {
  var dice = random.new(seed), path: List<Vector> = [middle]
  var heading = 360.0 * dice.float()
  for _ in 0..3 {
    path.push(path[path.size - 1] + toward(heading) * (60.0 + 130.0 * dice.float()))
    heading += (75.0 + 105.0 * dice.float()) * if dice.below(2) == 0 { 1.0 } else { -1.0 }
  }

  // A path that comes back to its start would be closed.
  if middle.distance_to_path(path[1..]) < 50.0 { return }
  mouse = Mouse { ..some_mouse(edit dice), stride: 0.0 }
  expect has_corners(penned(mouse.follow(path)), path)
}
