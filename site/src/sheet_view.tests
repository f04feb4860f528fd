import test_tabs { css }

import ./drawing { Drawing, Stroke }
import ./helpers { box, dot, dot_behind_two_posts, grid, point, solid }
import ./page_helpers { open_with }
import ./plate

with test_tabs

test "each of an arc's three pieces is printed, with a spoke to its middle" {
  tab = open_with(dot_behind_two_posts())
  tab.click("Compass template")

  // The pieces end at 8.5°, 20.5° and 40.5° to either side, on a circle of 200 round (800, 800).
  pieces = [
    "M 670.1 647.9 A 200 200 0 0 1 730.0 612.7",
    "M 770.4 602.2 A 200 200 0 0 1 829.6 602.2",
    "M 870.0 612.7 A 200 200 0 0 1 929.9 647.9",
  ]
  expect tab.count(css(".arcs[d*='{pieces.join(" ")}']")) == 1
  middles = ["698.5 627.7", "800.0 600.0", "901.5 627.7"]
  expect tab.count(css(".spokes[d*='{middles.map(it => "M 800.0 800.0 L {it}").join(" ")}']")) == 1
}

// The numbers of each part of a path that begins with an M.
fn parts_of(path: Text?) -> List<List<F64>> {
  parts = (path else "").split('M').list()
  parts[1..].map(part => part.words().list().filter_map(word => word.to_float()))
}

fn is_at(numbers: [F64], place: Vector) -> Bool {
  numbers[0].is_near(place.x, 0.06) and numbers[1].is_near(place.y, 0.06)
}

// Reads every sheet back, and compares it with the arcs that were shared out to it.
fn expect_printed_in_full(take strokes: List<Stroke>) {
  pile = template.sheets(plate.etch(Drawing { strokes }, :medium))
  tab = open_with(strokes)
  tab.click("Compass template")
  expect tab.count(css(".sheet")) == pile.size
  for i, sheet in pile {
    own = ".sheet:nth-child({i + 1})"
    expect tab.texts(css("{own} .radius")) == sheet.arcs.map(arc => in_mm(arc.sample.depth.abs()))
    needles = parts_of(tab.attribute(css("{own} .needles"), "d"))
    expect needles.size == sheet.arcs.size
    printed = parts_of(tab.attribute(css("{own} .arcs"), "d"))
    expect printed.size == sheet.arcs.sum(arc => arc.spans.size)
    expect parts_of(tab.attribute(css("{own} .spokes"), "d")).size == printed.size

    var next = 0
    for j, arc in sheet.arcs {
      expect is_at(needles[j], arc.center())
      for span in arc.spans {
        piece = printed[next]
        expect piece[2] == F64(arc.radius()) and piece[3] == F64(arc.radius())
        expect is_at(piece, arc.place_at(span.start()))
          and is_at(piece[7..], arc.place_at(span.end()))
        next += 1
      }
    }
  }
}

test "a sheet with a hundred arcs prints them all" {
  expect_printed_in_full(grid().map(at => dot(at)))
}

test "arcs that share one needle are all printed, on a sheet each" {
  expect_printed_in_full(
    List.filled_by(50, i => dot(point(800, 305 + 12 * i), depth: 12 * i - 295))
  )
}

test "an arc behind a fence is printed in all its pieces" {
  fence = List.filled_by(12, i => solid(box(500 + 50 * i, 560, 525 + 50 * i, 800, depth: 300)))
  behind = dot(point(800, 600), depth: -300)
  expect plate.etch(Drawing { strokes: fence + [behind] }, :medium).arcs
    .any(arc => arc.spans.size == 13)
  expect_printed_in_full(fence + [behind])
}
