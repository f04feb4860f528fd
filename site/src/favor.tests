// Tests of what Favor does to a plate, to its template and to its link. candidates.stet puts
// favored points first, and crowding.stet then thins them in that order.
import test_tabs { BrowserTab, css, open_tab }

import ./arcs
import ./candidates { candidates }
import ./drawing { Drawing, Stroke }
import ./geometry { Point }
import ./helpers { box, depths, dot, favored, line, point, scribbles, solid }
import ./old_links
import ./page_helpers {
  choose_example, choose_stroke, copied_link, draw, glints_at, open_with, read_sheets, tally,
}
import ./plate { etch }
import ./sampling { Detail, Sample }
import ./settings { Settings }
import ./solids

test "a favored line keeps its points, and a nearer one that runs along it keeps just its ends" {
  near = line(point(400, 600), point(1200, 600), depth: 100)
  far = line(point(400, 610), point(1200, 610), depth: 90)
  for (second, at_10, at_9) in [(far, 21, 2), (favored(far), 2, 21)] {
    plate = etch(Drawing { strokes: [near, second] }, Settings(:by_hand, :exact))
    expect depths(plate) == List.filled(at_9, 90) + List.filled(at_10, 100)
    expect plate.crowded_out == 19
  }
}

test "a favored line gives way to other strokes' corners, whether one is beside it or ten fill a patch" {
  wire = favored(line(point(400, 600), point(1200, 600)))
  beside = dot(point(441, 600))
  pile = List.filled_by(10, i => dot(point(810 + i, 500)))
  plate = etch(Drawing { strokes: [wire, beside] + pile }, Settings(:by_hand, :exact))
  expect plate.arcs.count(arc => arc.sample.is_corner) == 13 and plate.crowded_out == 5
  expect not plate.arcs.any(arc => arc.sample.at.x is 440 | 800 | 840 | 880 | 920)
}

test "of two corners that come to the same arc, a favored one keeps it" {
  (far, near) = (favored(dot(point(800, 600), depth: 90)), dot(point(800, 600), depth: 110))
  plate = etch(Drawing { strokes: [near, far] }, Settings(:by_hand, :five_mm))
  expect plate.arcs.map(arc => arc.sample.drawn_depth()) == [90] and plate.crowded_out == 1
}

test "a nearer solid hides a favored line as it does any other" {
  wall = solid(box(600, 400, 1000, 800, depth: 120))
  wire = favored(line(point(220, 600), point(1380, 600), depth: 80))
  plate = etch(Drawing { strokes: [wall, wire] }, Settings(:by_hand, :five_mm))
  expect depths(plate) == List.filled(60, 100)
  expect (plate.hidden, plate.trimmed_count(), plate.crowded_out) == (10, 0, 0)
}

// Six strokes that are close enough, across and in depth, to crowd each other at any detail. Each
// bit of `favors` says whether one of them is favored.
fn tangle(seed: u64, detail: Detail, favors: u8) -> Drawing {
  strokes = scribbles(seed, 6, 5)
  Drawing {
    strokes: List.filled_by(6, i => Stroke {
      ..strokes[i],
      points: strokes[i].points.map(
        at => point(500 + at.x * detail.spacing / 100, 400 + at.y * detail.spacing / 100)
      ),
      depth: strokes[i].depth / 8,
      lean_across: strokes[i].lean_across / 8,
      lean_down: strokes[i].lean_down / 8,
      is_favored: ((favors >> i) & 1) == 1,
    }),
  }
}

fn patch_at(at: Point, detail: Detail) -> (Int, Int) {
  (at.x / (4 * detail.spacing), at.y / (4 * detail.spacing))
}

// The model puts all the points in one queue, and compares each with every one that's been kept.
fn kept_by_model(drawing: Drawing, settings: Settings) -> List<Sample> {
  (detail, step) = (settings.detail, settings.step)
  in_the_way = solids.solids_in(drawing, step)
  var queue = List<(Sample, Bool)>(), kept = List<Sample>()
  for stroke in drawing.strokes {
    for drawn in sampling.sample(stroke, detail) {
      if arcs.can_show(drawn.stepped(step), in_the_way) {
        queue.push((drawn.stepped(step), stroke.is_favored))
      }
    }
  }

  queue.sort_by(
    ((it, is_favored)) => (not it.is_corner, not is_favored, -it.rank, -it.drawn_depth())
  )
  for (next, _) in queue {
    neighbors = kept.filter(it => patch_at(it.at, detail) == patch_at(next.at, detail))
    gaps = neighbors.map(
      it => max(
        (it.depth - next.depth).abs(),
        max((it.at.x - next.at.x).abs(), (it.at.y - next.at.y).abs()),
      )
    )
    if neighbors.size < 10
        and gaps.all(gap => if next.is_corner { gap > 0 } else { 3 * gap > detail.spacing }) {
      kept.push(next)
    }
  }

  kept
}

test "the room goes to corners and then to plain points, and to favored strokes first in each" (
  seed: u64,
  settings: Settings,
  favors: u8,
) {
  drawing = tangle(seed, settings.detail, favors)
  expect etch(drawing, settings).arcs.map(arc => arc.sample) == kept_by_model(drawing, settings)
}

test "favoring every stroke is the same as favoring none" (seed: u64, settings: Settings) {
  expect etch(tangle(seed, settings.detail, 255), settings)
    == etch(tangle(seed, settings.detail, 0), settings)
}

test "Favor changes no arc in a patch where nothing is crowded out" (
  seed: u64,
  settings: Settings,
  favors: u8,
) {
  drawing = tangle(seed, settings.detail, 0)
  (before, after) = (etch(drawing, settings), etch(tangle(seed, settings.detail, favors), settings))
  in_the_way = solids.solids_in(drawing, settings.step)
  visible = candidates(drawing, settings).filter(it => arcs.can_show(it, in_the_way))
  for patch in Set.of(visible.map(it => patch_at(it.at, settings.detail))) {
    had = before.arcs.filter(arc => patch_at(arc.sample.at, settings.detail) == patch)
    if had.size < visible.count(it => patch_at(it.at, settings.detail) == patch) { continue }
    has = after.arcs.filter(arc => patch_at(arc.sample.at, settings.detail) == patch)
    expect has.size == had.size and had.all(arc => has.has(arc))
  }

  expect after.hidden == before.hidden
}

fn flip_favor(tab: BrowserTab, name: Str) {
  choose_stroke(tab, name)
  tab.click("Favor")
}

// The names of the strokes that the list marks as favored.
fn marked(tab: BrowserTab) -> List<Text> { tab.texts(css("#stroke-list li:has(.favored) .name")) }

// How many arcs the template's stepped sheets have for each of these radii, in millimeters.
fn arcs_on_sheets(tab: BrowserTab, radii: [Int]) -> List<Int> {
  headings = radii.map(it => "Set the compass to {it} mm")
  var arcs = List.filled(radii.size, 0)
  for sheet in read_sheets(tab) {
    at = headings.find(sheet.heading) else panic("a stray sheet")
    arcs[at] += sheet.arcs.bytes.count(it => it == 'M')
  }

  arcs
}

// How many arcs the template labels with this radius, at Exact.
fn arcs_labeled(tab: BrowserTab, radius: Str) -> Int {
  read_sheets(tab).sum(sheet => sheet.labels.count(it => it == radius))
}

test "favored lines keep their arcs, and share the room as they would if none were favored"
    with test_tabs {
  tab = open_with([
    Stroke { ..line(point(180, 500), point(1420, 500), depth: 200), name: "First" },
    Stroke { ..line(point(180, 540), point(1420, 540), depth: 150), name: "Second" },
    Stroke { ..line(point(180, 580), point(1420, 580), depth: 100), name: "Third" },
  ])

  tab.click("By hand")
  tab.click("5 mm")
  expect tally(tab) == "80 arcs · 16 crowded out"
  expect arcs_on_sheets(tab, [10, 15, 20]) == [17, 31, 32]
  for (name, arcs) in [("Third", [32, 17, 31]), ("Second", [32, 32, 16]), ("First", [17, 31, 32])] {
    flip_favor(tab, name)
    expect tally(tab) == "80 arcs · 16 crowded out" and tab.is_checked("Favor")
    expect arcs_on_sheets(tab, [10, 15, 20]) == arcs
  }

  tab.click("Undo")
  expect arcs_on_sheets(tab, [10, 15, 20]) == [32, 32, 16]
  expect tab.texts(css(".editor h2")) == ["First"] and not tab.is_checked("Favor")
  expect marked(tab) == ["Second", "Third"]
}

test "a favored line takes the place of one that runs along it, until it's switched off"
    with test_tabs {
  tab = open_with([
    Stroke { ..line(point(400, 600), point(1200, 600), depth: 100), name: "Near" },
    Stroke { ..line(point(400, 610), point(1200, 610), depth: 90), name: "Far" },
  ])

  tab.click("By hand")
  choose_stroke(tab, "Far")
  for (at_10, at_9) in [(21, 2), (2, 21), (21, 2)] {
    expect tally(tab) == "23 arcs · 19 crowded out"
    expect glints_at(tab, 80.0, 60.0) == (at_10 == 21)
      and glints_at(tab, 80.0, 61.0) == (at_9 == 21)
    expect (arcs_labeled(tab, "10"), arcs_labeled(tab, "9")) == (at_10, at_9)
    tab.click("Favor")
  }
}

test "favoring a line doesn't bring it out from behind a solid" with test_tabs {
  tab = open_with([
    solid(box(600, 400, 1000, 800, depth: 120)),
    line(point(220, 600), point(1380, 600), depth: 80),
  ])

  tab.click("By hand")
  tab.click("5 mm")
  expect tally(tab) == "60 arcs · 10 points always hidden"
  flip_favor(tab, "Line")
  expect marked(tab) == ["Line"] and tally(tab) == "60 arcs · 10 points always hidden"
}

test "the caged star keeps all its points once it's favored, and after a reload or by a link"
    with test_tabs {
  // The star is the only part of Caged star that's 5 mm from the plate.
  star_radius = "5"
  tab = open_with([])
  choose_example(tab, "Caged star")
  tab.click("By hand")
  expect arcs_labeled(tab, star_radius) == 46 and marked(tab).is_empty()
  flip_favor(tab, "Star")
  expect arcs_labeled(tab, star_radius) == 50 and marked(tab) == ["Star"]
  friend = open_tab(copied_link(tab), browser: "friend")
  tab.reload()
  for visitor in [tab, friend] {
    expect arcs_labeled(visitor, star_radius) == 50 and marked(visitor) == ["Star"]
    expect tally(visitor).starts_with("194 arcs ·") and tally(visitor).ends_with("· 20 crowded out")
  }
}

test "a line from an older link isn't favored, and nor is one that's drawn after a favored one"
    with test_tabs {
  tab = open_with([])
  tab.visit("/#{old_links.version_2_by_hand}")
  choose_stroke(tab, "Line 1")
  expect tally(tab) == "21 arcs" and not tab.is_checked("Favor")
  tab.click("Favor")
  expect tally(tab) == "21 arcs" and tab.is_checked("Favor")
  tab.click(css(".draw button", text: "Line"))
  draw(tab, [(100, 100), (300, 100)])
  expect tab.texts(css(".editor h2")) == ["Line 2"] and not tab.is_checked("Favor")
  expect marked(tab) == ["Line 1"]
}
