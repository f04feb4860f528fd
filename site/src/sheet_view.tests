import test_tabs { BoundingBox, BrowserTab, css }

import ./depth_steps { DepthStep }
import ./drawing { Drawing, Stroke }
import ./helpers { box, dot, dot_behind_two_posts, grid, line, point, scribbles, solid }
import ./page_helpers { open_template }
import ./plate
import ./settings { Settings }
import ./template { Template }

with test_tabs

// The template at Medium, with its print styles.
fn print_template(take strokes: List<Stroke>, step: DepthStep = :exact) -> BrowserTab {
  tab = open_template(strokes, Settings(:medium, step))
  tab.set_printing(true)
  tab
}

test "each of an arc's three pieces is printed, with a spoke to its middle" {
  tab = print_template(dot_behind_two_posts())

  // The pieces end at 8.5°, 20.5° and 40.5° to either side, on a circle of 200 round (800, 800).
  pieces = [
    "M 670.1 647.9 A 200 200 0 0 1 730.0 612.7",
    "M 770.4 602.2 A 200 200 0 0 1 829.6 602.2",
    "M 870.0 612.7 A 200 200 0 0 1 929.9 647.9",
  ]
  expect tab.count(css(".arcs[d*='{pieces.join(" ")}']")) == 1
  middles = ["698.5 627.7", "800.0 600.0", "901.5 627.7"]
  expect tab.count(css(".spokes[d*='{middles.map(it => "M 800.0 800.0 L {it}").join(" ")}']")) == 1
}

// The numbers of each part of a path that begins with an M.
fn parts_of(path: Text?) -> List<List<F64>> {
  parts = (path else "").split('M').list()
  parts[1..].map(part => part.words().list().filter_map(word => word.to_float()))
}

fn is_at(numbers: [F64], place: Vector) -> Bool {
  numbers[0].is_near(place.x, 0.06) and numbers[1].is_near(place.y, 0.06)
}

fn expect_headed_for(tab: BrowserTab, sheet: Str, radius: Str) {
  heading = tab.texts(css("{sheet} .title"))
  gauge = css("{sheet} .gauge")
  if radius == "0.1" {
    expect heading == ["Make a tiny nick at each cross"] and tab.count(gauge) == 0
  } else {
    expect heading == ["Set the compass to {radius} mm"]
    expect (tab.bounding_box(gauge).width * 25.4 / 96.0).to_fixed(1) == "{radius}.0"
  }
}

// Reads every sheet back, and compares it with the arcs that were shared out to it.
fn expect_printed_in_full(take strokes: List<Stroke>, step: DepthStep = :exact) {
  pile = Template(plate.etch(Drawing { strokes }, Settings(:medium, step))).sheets
  tab = print_template(strokes, step)
  widths_in_mm = tab.bounding_boxes(css(".sheet rect")).map(it => it.width * 25.4 / 96.0)
  expect widths_in_mm.size == pile.size and widths_in_mm.all(it => it.is_near(160.0, 0.4))
  for i, sheet in pile {
    own = ".sheet:nth-child({i + 1})"
    radii = sheet.arcs.map(arc => in_mm(arc.sample.depth.abs()))
    if step == :exact {
      expect tab.texts(css("{own} .radius")) == radii
      expect tab.count(css("{own} .gauge")) == 0
    } else {
      expect tab.count(css("{own} .radius")) == 0
      for radius in Set.of(radii) { expect_headed_for(tab, own, radius) }
    }

    needles = parts_of(tab.attribute(css("{own} .needles"), "d"))
    expect needles.size == sheet.arcs.size
    printed = parts_of(tab.attribute(css("{own} .arcs"), "d"))
    expect printed.size == sheet.arcs.sum(arc => arc.spans.size)
    expect parts_of(tab.attribute(css("{own} .spokes"), "d")).size == printed.size

    var next = 0
    for j, arc in sheet.arcs {
      expect is_at(needles[j], arc.center())
      for span in arc.spans {
        piece = printed[next]
        expect piece[2..7] == [F64(arc.radius()), F64(arc.radius()), 0.0, 0.0, 1.0]
        expect is_at(piece, arc.place_at(span.start()))
          and is_at(piece[7..], arc.place_at(span.end()))
        next += 1
      }
    }
  }
}

test "a sheet with a hundred arcs prints them all" {
  expect_printed_in_full(grid().map(at => dot(at)))
}

test "arcs that share one needle are all printed, on a sheet each" {
  expect_printed_in_full(
    List.filled_by(50, i => dot(point(800, 305 + 12 * i), depth: 12 * i - 295))
  )
}

test "an arc behind a fence is printed in all its pieces" {
  fence = List.filled_by(12, i => solid(box(500 + 50 * i, 560, 525 + 50 * i, 800, depth: 300)))
  behind = dot(point(800, 600), depth: -300)
  expect plate.etch(Drawing { strokes: fence + [behind] }, Settings(:medium, :exact)).arcs
    .any(arc => arc.spans.size == 13)
  expect_printed_in_full(fence + [behind])
}

test "every stepped sheet has all its arcs, its heading and a true gauge" {
  set_time_limit(120s)

  // This runs from 40 mm below to 40 mm above, so it has every radius.
  ramp = Stroke { ..line(point(400, 600), point(1200, 600), depth: 0), lean_across: 100 }
  expect_printed_in_full([ramp], step: each(DepthStep.two_mm, DepthStep.five_mm))
}

// Where a sheet's crosses and their labels are in the window.
fn marks(tab: BrowserTab, number: Int) -> List<BoundingBox> {
  own = ".sheet:nth-child({number})"
  paper = tab.bounding_box(css(own))
  scale = paper.width / 1800.0
  crosses = parts_of(tab.attribute(css("{own} .needles"), "d")).map(it => {
    (x, y) = (paper.x + (it[0] + 100.0) * scale, paper.y + (it[1] + 560.0) * scale)
    arm = it[4] / 2.0 * scale
    BoundingBox { x: x - arm, y: y - arm, width: 2.0 * arm, height: 2.0 * arm }
  })

  labels = css("{own} .radius")
  if tab.count(labels) == 0 { crosses } else { crosses + tab.bounding_boxes(labels) }
}

// The least that a dot has to move in some direction to share a sheet with one that stayed behind.
fn least_gap(right: Int, down: Int) -> Int {
  for gap in 1..200 {
    pair = Drawing {
      strokes: [dot(point(400, 600)), dot(point(400 + gap * right, 600 + gap * down))],
    }

    if Template(plate.etch(pair, Settings(:medium, :exact))).sheets.size == 1 { return gap }
  }

  panic("dots that are 20 mm apart share a sheet")
}

test "the longest labels don't touch, even when they're as close as a sheet allows" {
  (across, down) = (least_gap(1, 0), least_gap(0, 1))
  places = List.filled_by(4, i => point(400 + across * (i % 2), 600 + down * (i / 2)))
  boxes = marks(print_template(places.map(at => dot(at, depth: 288))), 1)
  expect boxes.size == 8
  for i, mark in boxes { expect not boxes[..i].any(other => other.overlaps(mark)) }
}

test "a needle mark is on the paper and clear of the captions, however far off the plate it is" {
  // The lines lean, so that their needles run from the plate's edges to 40 mm beyond them.
  above = Stroke { ..line(point(4, 4), point(404, 4), depth: 200), lean_across: 100 }
  below = Stroke { ..line(point(1196, 1196), point(1596, 1196), depth: -200), lean_across: -100 }
  step = each(DepthStep.exact, DepthStep.five_mm)
  tab = print_template([above, below, dot(point(4, 400), depth: 300)], step)
  if step == :exact {
    expect tab.count(css(".radius", text: "40")) == 2
  } else {
    expect tab.texts(css(".title")).last() == "Set the compass to 40 mm"
  }

  for number in 1..=tab.count(css(".sheet")) {
    own = ".sheet:nth-child({number})"
    paper = tab.bounding_box(css(own))
    captions = tab.bounding_boxes(css("{own} :is(.title, .count, .note, .ruler, .gauge)"))
    for i, caption in captions {
      expect paper.y < caption.y and not captions[..i].any(other => other.overlaps(caption))
    }

    // An arc never goes above the plate, where the heading and the gauge are.
    arcs_top = tab.bounding_box(css("{own} .arcs")).y
    expect tab.bounding_boxes(css("{own} :is(.title, .gauge)"))
      .all(it => it.y + it.height < arcs_top)
    for mark in marks(tab, number) {
      expect paper.x < mark.x and mark.x + mark.width < paper.x + paper.width
      expect paper.y < mark.y and mark.y + mark.height < paper.y + paper.height
      expect not captions.any(caption => caption.overlaps(mark))
    }
  }
}

// Whether the topmost ink at a place on the first sheet is of one of these kinds. A test can't read
// an SVG's pixels, but the pointer finds a line only where it's painted and has some width.
fn is_on_top(tab: BrowserTab, kinds: Str, place: Vector) -> Bool {
  tab.point_at(css(".sheet:first-child"), place.x, place.y)
  tab.count(css(".sheet :is({kinds}):hover")) == 1
}

test "an arc runs on unbroken through another's label" {
  // The second dot's needle is at (780, 600), so its label lies across the top of the first's arc.
  tab = print_template([dot(point(800, 600), depth: -300), dot(point(780, 900), depth: 300)])
  expect is_on_top(tab, ".radius", Vector { x: 800.0, y: 594.0 })
  expect is_on_top(tab, ".arcs", Vector { x: 800.0, y: 600.0 })
}

test "all that's to be scratched on a busy sheet is inked, with nothing printed over it" {
  set_time_limit(120s)
  strokes = scribbles(7, 6, 4).map(it => Stroke {
    ..it,
    points: it.points.map(at => point(600 + at.x / 4, 450 + at.y / 4)),
    depth: it.depth / 4,
  })

  sheet = Template(plate.etch(Drawing { strokes }, Settings(:medium, :exact))).sheets[0]
  tab = print_template(strokes)
  expect sheet.arcs.size > 15
  for arc in sheet.arcs {
    expect is_on_top(tab, ".needles", arc.center())
    for span in arc.spans {
      for notch in [span.first, (span.first + span.last) / 2, span.last] {
        expect is_on_top(tab, ".arcs, .needles", arc.place_at(F64(notch)))
      }
    }
  }
}
