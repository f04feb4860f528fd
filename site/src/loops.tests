import random
import test_tabs

import ./drawing { Stroke }
import ./geometry { Point }
import ./helpers {
  circling, drawn, follows, has_corners, length_of, middle, penned, point, toward, vectors,
  width_by_pairs,
}
import ./page_helpers { draw, open_with, saved_strokes }
import ./shapes

test "a curve closes if it comes back to its start, unless it never left" {
  expect drawn(:curve, [point(0, 0), point(200, 0), point(200, 200), point(20, 20)]).is_closed
  expect not drawn(:curve, [point(0, 0), point(200, 0), point(200, 200), point(50, 50)]).is_closed
  expect not drawn(:curve, [point(0, 0), point(30, 0), point(30, 30)]).is_closed
}

test "a circle closes if it runs up to 24 mm past its start, however fast it's drawn" {
  for step in [3, 30, 110] {
    for past in 0..=400 by 5 {
      trail = circling(1257 + past, step: step)
      stroke = drawn(:curve, trail)
      if past < 240 { expect stroke.is_closed }
      if 45 < past < 240 { expect length_of(stroke.path()).is_near(1257.0, 20.0) }
      if past > 245 {
        expect not stroke.is_closed and stroke.points.last() == trail.last()
      }
    }
  }
}

test "a pen that trembles before it sets off can still overshoot" {
  resting = List.filled_by(300, i => point(800 + 2 * (i % 2), 400 + 3 * (i % 3)))
  expect drawn(:curve, resting + circling(1257 + 200)).is_closed
}

test "a figure of eight keeps both its halves, though it came closest to its start between them" {
  left = [point(800, 600), point(500, 300), point(500, 900), point(800, 600)]
  right = [point(1100, 300), point(1100, 880), point(720, 500)]
  expect drawn(:curve, left[..] + right).points
    == [left[0], left[1], left[2], right[0], right[1], point(810, 590)]
}

test "a curve that ends near its start keeps its end, even if it's just past it" {
  trail = circling(1257 + 30)
  expect drawn(:curve, trail).is_closed and drawn(:curve, trail).points.last() == trail.last()
}

test "the limits of an overshoot are 8, 4 and 20 mm" {
  // Each has gone 8.1 or 8 mm from its start.
  for (reach, closes) in [(81, true), (80, false)] {
    trail = [point(0, 0), point(reach, 0), point(30, 70), point(0, 0), point(60, 0)]
    expect drawn(:curve, trail).is_closed == closes
  }

  // Each comes back beside its start, and runs on along its first side.
  square = [point(100, 100), point(500, 100), point(500, 500), point(100, 500)]
  for (beside, on, closes) in [(40, 200, true), (41, 200, false), (0, 240, true), (0, 241, false)] {
    trail = square[..] + [point(100, 100 + beside), point(100 + on, 100 + beside)]
    expect drawn(:curve, trail).is_closed == closes
  }
}

test "an overshoot is dropped from a loop that's 5.1 mm wide, and not from one of 5 mm" {
  for (width, closes) in [(51, true), (50, false)] {
    places = vectors([(0, 0), (300, 0), (300, width), (0, width), (0, 0), (100, 0)])
    expect penned(places).is_closed == closes
  }

  // These slant, and are 5.5 and 5 mm wide.
  for (fifth, closes) in [(11, true), (10, false)] {
    side = Vector { x: -3.0, y: 4.0 } * F64(fifth)
    (start, far) = (middle, middle + Vector { x: 240.0, y: 180.0 })
    expect penned([start, far, far + side, start + side, start, (start + far) / 2.0]).is_closed
      == closes
  }
}

test "nothing is dropped from a stroke that's up to 5 mm wide, at any slant" (seed: u64) {
  var dice = random.new(seed), places = List<Vector>()
  slant = 360.0 * dice.float()
  for _ in 0..4 + dice.below(4) {
    place =
      middle + toward(slant) * 150.0 * dice.float() + toward(slant + 90.0) * 48.0 * dice.float()
    places.push(place.nearest_point().vector())
  }

  stroke = penned(places)
  if stroke.is_closed {
    expect (places[places.size - 1] - places[0]).length() <= 40.0
    places.push(places[0])
  }

  expect follows(stroke, places)
}

// A place that the pen passed, on its way to `trail[next]`.
data Passing { place: Vector, next: Int }

// A slow model of the rule, which follows the pen a tenth of a millimeter at a time. It gives each
// place where the pen is back within `gap` of its start, and stays that near its first 20 mm.
fn returns(trail: [Point], gap: F64) -> List<Passing> {
  start = trail[0].vector()
  var passed = List<Passing>(), beginning = List<Vector>()
  for next in 1..trail.size {
    (from, to, before) = (trail[next - 1].vector(), trail[next].vector(), length_of(trail[..next]))
    parts = (to - from).length().ceil().to_int_clamped(low: 1)
    for part in 0..=parts {
      place = from + (to - from) * (F64(part) / F64(parts))
      passed.push(Passing { place, next })
      if before + (place - from).length() <= 200.0 { beginning.push(place) }
    }
  }

  left = passed.find_where(it => (it.place - start).length() > 80.0) else return []
  strayed = passed.find_last_where(it => beginning.all(early => (it.place - early).length() > gap))
  passed[max(left, strayed else 0)..].filter(it => (it.place - start).length() <= gap)
}

// A few long, quick moves, many of which end near the start or near the first of them.
fn wandering(seed: u64) -> List<Point> {
  var dice = random.new(seed), trail: List<Point> = [point(800, 600)]
  for _ in 0..3 + dice.below(6) {
    (near, reach) = match dice.below(3) {
      0 => (trail[0], 50)
      1 => (trail[min(1, trail.size - 1)], 50)
      else => (trail[0], 170)
    }

    next = point(near.x - reach + dice.below(2 * reach), near.y - reach + dice.below(2 * reach))

    // The model measures every move, and doesn't allow for a hand that shakes.
    if length_of([trail[trail.size - 1], next]) >= 10.0 { trail.push(next) }
  }

  trail
}

test "a curve closes just when the model says, and at its closest return" (seed: u64) {
  trail = wandering(seed)
  (stroke, places) = (drawn(:curve, trail), trail.map(it => it.vector()))
  gaps = places.map(place => (place - places[0]).length())

  // The model is only good to a step or so, so it's asked with a little less room and a little
  // more.
  (surely, perhaps) = (returns(trail, 39.0), returns(trail, 41.0))
  closest = surely.map(it => (it.place - places[0]).length()).min() else 40.0
  nearest = perhaps.filter(it => (it.place - places[0]).length() <= closest + 0.5)
  expect follows(stroke, as_loop(places).map(round => round + [round[0]]) else places)
  if gaps[gaps.size - 1] <= 40.0 {
    expect stroke.is_closed == gaps.any(gap => gap > 80.0)
    expect (as_loop(places) else places) == places
  } else if stroke.is_closed {
    round = as_loop(places) else panic("it's a loop")
    expect width_by_pairs(round) > 49.999
    expect nearest.any(
      it => round[..round.size - 1] == places[..it.next]
        and (round[round.size - 1] - it.place).length() <= 1.5
    )
  } else {
    expect as_loop(places) is none
    expect surely.is_empty()
      or nearest.any(it => width_by_pairs(places[..it.next] + [it.place]) <= 51.0)
  }
}

// Draws with the pen and "Make loops solid" on, and returns the stroke that's saved.
fn drawn_solid(trail: [Point]) -> Stroke {
  tab = open_with([])
  tab.click("Make loops solid")
  draw(tab, trail.map(it => (it.x, it.y)))
  saved_strokes(tab)[0]
}

test "a circle that runs 10 mm past its start is a solid loop that goes round once" with test_tabs {
  stroke = drawn_solid(circling(1257 + 100))
  expect stroke.is_closed and stroke.is_solid
  expect length_of(stroke.path()).is_near(1257.0, 15.0)
}

test "a circle with a tail, or one that runs 40 mm past its start, stays open and whole"
    with test_tabs {
  for (trail, length) in [(circling(1257) + [point(800, 200)], 1457.0), (circling(1657), 1657.0)] {
    stroke = drawn_solid(trail)
    expect not stroke.is_closed and not stroke.is_solid
    expect length_of(stroke.path()).is_near(length, 15.0)
  }
}

test "a narrow W, M, N or p stays open and whole" with test_tabs {
  letter: List<(Int, Int)> = each(
    [(200, 200), (217, 300), (235, 200), (252, 300), (270, 200)],
    [(200, 300), (217, 200), (235, 300), (252, 200), (270, 300)],
    [(500, 300), (500, 200), (535, 300), (535, 200)],
    [(500, 200), (500, 320), (500, 200), (538, 215), (538, 250), (505, 265)],
  )

  stroke = drawn_solid(letter.map(((x, y)) => point(x, y)))
  expect not stroke.is_closed and has_corners(stroke, vectors(letter))
}

test "an oval that's 8 mm high and runs 10 mm past its start is a solid loop that goes round once"
    with test_tabs {
  trail = List.filled_by(44, i => shapes.around(middle, 200.0, 40.0, F64(i) / 40.0))
    + [shapes.around(middle, 200.0, 40.0, 1.0 / 12.0)]
  stroke = drawn_solid(trail.map(it => it.nearest_point()))
  expect stroke.is_closed and stroke.is_solid
  expect length_of(stroke.path()).is_near(840.0, 15.0)
}
