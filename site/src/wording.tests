import ./geometry { Bounds, Vector }
import ./helpers { dot, line, point, scribbles }

// Whether the sliders ask for any point to be more than 40 mm from the plate. This is exact, since
// it counts in 200ths of the plate's units.
fn asks_too_much(stroke: Stroke) -> Bool {
  box = Bounds.around(stroke.points)
  stroke.points.any(at => {
    rise = stroke.lean_across * (2 * at.x - box.left - box.right)
      + stroke.lean_down * (2 * at.y - box.top - box.bottom)
    (200 * stroke.depth + rise).abs() > 200 * 400
  })
}

// Compares each reading with how much nearer one side of the stroke is than the other.
fn expect_true_readings(stroke: Stroke) {
  (pane, box) = (stroke.pane(), Bounds.around(stroke.points))
  across = Vector { x: F64(box.right - box.left) }
  down = Vector { y: F64(box.bottom - box.top) }
  for (reading, setting, extent, sides) in [
    (turn(stroke), stroke.lean_across, across, ["left", "right"]),
    (tip(stroke), stroke.lean_down, down, ["top", "bottom"]),
  ] {
    if setting == 0 or extent.length() == 0.0 {
      expect reading == "flat"
      continue
    }

    percent = 100.0 * (pane.depth_at(extent) - pane.depth_at(Vector {})) / extent.length()
    side = sides[if percent < 0.0 { 0 } else { 1 }]
    limit = if asks_too_much(stroke) { " (limit)" } else { "" }

    // A half rounds up.
    expect reading == "{side} nearer, {(percent.abs() + 1e-8).round().to_int_clamped()}%{limit}"
  }
}

test "the readings give the lean that a stroke really has" (stroke: Stroke, seed: u64) {
  expect_true_readings(stroke)
  for scribble in scribbles(seed, 20, 5) { expect_true_readings(scribble) }
}

test "a stroke that just reaches 40 mm isn't at the limit, and one a hair longer is" {
  for lean_across in 1..=100 {
    for length in 1..1600 {
      if lean_across * length % 200 != 0 { continue }
      depth = 400 - lean_across * length / 200
      if depth < 0 or depth > 300 { continue }
      for end in [length, length + 1] {
        expect_true_readings(Stroke {
          ..line(point(0, 0), point(end, 0), depth: depth),
          lean_across,
        })
      }
    }
  }
}

test "a lean that the limit all but removes still says which way it goes" {
  wide = Stroke {
    ..line(point(0, 0), point(1600, 1200), depth: 300),
    lean_across: -100,
    lean_down: -2,
  }

  expect (turn(wide), tip(wide)) == ("left nearer, 12% (limit)", "top nearer, 0% (limit)")
}

test "a level line can't be tipped, and a dot can't lean at all" {
  level = Stroke {
    ..line(point(200, 600), point(1400, 600), depth: 150),
    lean_across: 100,
    lean_down: 50,
  }

  expect (turn(level), tip(level)) == ("right nearer, 42% (limit)", "flat")
  speck = Stroke { ..dot(point(800, 600)), lean_across: 100, lean_down: 50 }
  expect (turn(speck), tip(speck)) == ("flat", "flat")
}

test "a reading that's at the limit stays the same as the slider goes on" {
  // There's room for it to lean exactly 62.5%.
  for lean_across in 63..=100 {
    expect turn(Stroke { ..line(point(0, 0), point(800, 0), depth: 150), lean_across })
      == "right nearer, 63% (limit)"
  }
}
