import test_tabs { css }

import ./drawing { Stroke }
import ./helpers { box, dot, dot_behind_two_posts, grid, point, solid }
import ./page_helpers {
  choose_stroke, glints_at, is_core_at, is_dark_at, is_scratched_at, open_with, set_candle,
}

with test_tabs

test "each of an arc's three pieces is painted, and neither gap is" {
  tab = open_with(dot_behind_two_posts())
  for (bearing, x, y) in [(-30, 70.0, 62.68), (0, 80.0, 60.0), (30, 90.0, 62.68)] {
    set_candle(tab, bearing)
    expect is_scratched_at(tab, x, y) and glints_at(tab, x, y)
  }

  for (bearing, x, y) in [(-14, 75.16, 60.59), (14, 84.84, 60.59)] {
    set_candle(tab, bearing)
    expect not is_scratched_at(tab, x, y) and not glints_at(tab, x, y)
  }
}

// Where a dot that's 30 mm below (80, 60) glints, in millimeters.
fn deep_glint(degrees: F64) -> (F64, F64) {
  (80.0 + 30.0 * degrees.to_radians().sin(), 90.0 - 30.0 * degrees.to_radians().cos())
}

test "a glint follows the candle to each end of its travel" {
  tab = open_with([dot(point(800, 600), depth: -300)])
  for degrees in [-40, 40] {
    set_candle(tab, degrees)
    (x, y) = deep_glint(F64(degrees))
    expect is_core_at(tab, x, y)
  }
}

// A post at the surface that covers that dot for these degrees.
fn post(first: Int, last: Int) -> Stroke {
  sides = [F64(first) - 0.5, F64(last) + 0.5].map(it => (deep_glint(it).0 * 10.0).round())
  solid(box(sides[0].to_int_clamped(), 500, sides[1].to_int_clamped(), 800, depth: 0))
}

test "an arc behind a fence is painted at just the degrees where it shows" {
  // Five degrees show and three are covered, ten times over.
  fence = List.filled_by(10, i => post(8 * i - 35, 8 * i - 33))
  tab = open_with(fence + [dot(point(800, 600), depth: -300)])
  tab.resize(1280, 800, pixel_ratio: 3.0)
  for degrees in -41..=41 {
    (x, y) = deep_glint(F64(degrees))
    expect is_scratched_at(tab, x, y) == (degrees.abs() <= 40 and (degrees + 40) % 8 < 5)
  }
}

test "a glint's core stops at each end of its scratch" {
  // On a radius of 4 mm, a core that's free to do so reaches 5° to either side.
  tab = open_with([dot(point(800, 600), depth: -40)])
  tab.resize(1280, 800, pixel_ratio: 3.0)
  for side in [-1, 1] {
    set_candle(tab, 40 * side)

    // These places on the circle are at 35.5° and 44.5°, and the scratch ends at 40.5°.
    expect is_core_at(tab, 80.0 + 2.32 * F64(side), 60.74)
    expect not is_core_at(tab, 80.0 + 2.8 * F64(side), 61.15)
  }
}

test "every stroke of a full plate is scratched, and glints" {
  tab = open_with(grid().map(at => dot(at)))
  for at in grid() {
    (x, y) = (F64(at.x) / 10.0, F64(at.y) / 10.0)
    expect is_scratched_at(tab, x, y) and glints_at(tab, x, y)
  }
}

test "the scratches keep up with the glints when the drawing or the window changes" {
  // With the candle at 30°, the dot glints at (90, 62.68) from below, and (70, 57.32) from above.
  tab = open_with([dot(point(800, 600), depth: -200)])
  set_candle(tab, 30)
  expect is_scratched_at(tab, 90.0, 62.68) and glints_at(tab, 90.0, 62.68)
  choose_stroke(tab, "Dot")
  tab.type("Depth", "200")
  for (across, down) in [(1280, 800), (1500, 1000)] {
    tab.resize(across, down)
    expect is_scratched_at(tab, 70.0, 57.32) and glints_at(tab, 70.0, 57.32)
    expect not is_scratched_at(tab, 90.0, 62.68) and is_dark_at(tab, 90.0, 62.68)
    expect tab.bounding_box(css("#scratches")) == tab.bounding_box(css("#glints"))
    expect tab.attribute(css("#scratches"), "width") == tab.attribute(css("#glints"), "width")
  }
}

test "a plate that opens 300 pixels wide is painted to its foot" {
  // That's the width of a canvas that hasn't been given one.
  tab = open_with([dot(point(800, 1100))])
  tab.resize(319, 700)
  tab.reload()
  expect tab.bounding_box(css(".plate")).width.round() == 300.0
  expect glints_at(tab, 80.0, 110.0)
}

test "the canvases have the plate's proportions, whatever size the page opens at" {
  set_time_limit(120s)
  tab = open_with([])
  for (across, pixel_ratio) in List.filled_by(9, i => (315 + i, 1.0))
      + [(219, 1.5), (390, 3.0), (2560, 2.0)] {
    tab.resize(across, 1400, pixel_ratio: pixel_ratio)
    tab.reload()
    for canvas in ["#metal", "#scratches", "#glints"] {
      sides = ["width", "height"].map(name => (tab.attribute(css(canvas), name) else "").to_int())
      [some(wide), some(high)] = sides else panic("{canvas} was never given a size")
      expect high == wide * 3 / 4
    }
  }
}

test "the glints follow the stepped arcs, and go out where a stepped solid covers them" {
  tab = open_with([solid(box(600, 400, 1000, 800, depth: 130)), dot(point(530, 600), depth: -80)])
  for (step, radius, last) in [("Exact", 8.0, 19), ("5 mm", 10.0, 16)] {
    tab.click(step)
    for bearing in [-30, last, last + 1] {
      set_candle(tab, bearing)
      angle = F64(bearing).to_radians()
      (x, y) = (53.0 + radius * angle.sin(), 60.0 + radius * (1.0 - angle.cos()))
      expect glints_at(tab, x, y) == (bearing <= last)
    }
  }
}
