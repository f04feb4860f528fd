import test_tabs { BrowserTab, css, open_tab, role, wait }

import ./drawing { Stroke }
import ./examples
import ./helpers { box, dot, favored, grid, line, point, solid }
import ./old_links
import ./page_helpers {
  choose_example, choose_stroke, copied_link, draw, glints_at, open_with, read_sheets,
  saved_strokes, set_candle, tally,
}

with test_tabs

// A box that's 10 mm above the plate, and a line that passes 20 mm behind it.
fn open_box_and_line() -> BrowserTab {
  open_with([box(700, 400, 900, 800), line(point(500, 600), point(1100, 600), depth: -100)])
}

// This leaves the pointer down.
fn slide_depth_to_bottom(tab: BrowserTab) {
  slider = css("input[aria-label=Depth]")
  tab.point_at(slider, 80.0, 10.0)
  tab.pointer_down()
  for x in [60.0, 30.0, 1.0] { tab.point_at(slider, x, 10.0) }
}

test "the list gives each stroke's depth, and a new stroke is selected" {
  tab = open_box_and_line()
  draw(tab, [(100, 100), (300, 100)])
  expect tab.texts(css(".strokes li"))
    == ["Box 10 mm above", "Line 10 mm below", "Curve 1 15 mm above"]
  expect tab.texts(css(".editor h2")) == ["Curve 1"]
}

test "every stroke of a full plate is listed, and the last can be given a depth" {
  tab = open_with(grid().map(at => dot(at)))
  expect tab.count(css(".strokes li")) == 100
  tab.click(css(".strokes li:last-child button"))
  tab.type("Depth", "-70")
  expect saved_strokes(tab).map(it => it.depth) == List.filled(99, 100) + [-70]
}

test "the depth sets the radius, and sliding it is one step" {
  tab = open_box_and_line()
  choose_stroke(tab, "Line")
  slide_depth_to_bottom(tab)
  tab.pointer_up()
  expect tab.texts(css(".extent")) == ["Its arcs have a radius of 30 mm."]
  set_candle(tab, 30)
  expect glints_at(tab, 125.0, 64.02)
  expect saved_strokes(tab).map(it => it.depth) == [100, -300]
  tab.click("Undo")
  expect tab.value("Depth") == "-100" and tab.is_disabled("Undo")
}

test "Turn and Tip lean a stroke the way that they say" {
  tab = open_box_and_line()
  choose_stroke(tab, "Box")
  tab.type("Turn", "50")
  tab.type("Tip", "-100")
  expect tab.texts(css(".editor .reading"))
    == ["10 mm above", "right nearer, 50%", "top nearer, 100%"]
  expect tab.texts(css(".extent"))
    == ["Its far end is 15 mm below, and its near end is 35 mm above."]

  // The top right corner is the nearest, so it slides the farthest.
  set_candle(tab, -30)
  expect glints_at(tab, 107.5, 35.31)
}

fn lean_readings(tab: BrowserTab) -> List<Text> { tab.texts(css(".editor .reading"))[1..] }

test "Turn gives the lean that the limit leaves, and keeps its setting" {
  tab = open_with([line(point(200, 600), point(1400, 600), depth: 150)])
  choose_stroke(tab, "Line")
  tab.type("Turn", "40")
  expect lean_readings(tab) == ["right nearer, 40%", "flat"]
  tab.type("Turn", "100")
  expect lean_readings(tab) == ["right nearer, 42% (limit)", "flat"]
  tab.type("Depth", "0")
  expect lean_readings(tab) == ["right nearer, 67% (limit)", "flat"]
  expect tab.value("Turn") == "100"
  expect tab.attribute(css("input[aria-label=Turn]"), "aria-valuetext")
    == "right nearer, 67% (limit)"
}

test "the limit holds back Turn and Tip together" {
  tab = open_with([box(200, 200, 1400, 1000, depth: 0)])
  choose_stroke(tab, "Box")
  tab.type("Turn", "100")
  tab.type("Tip", "50")
  expect lean_readings(tab) == ["right nearer, 50% (limit)", "bottom nearer, 25% (limit)"]
}

test "a stroke with all its sliders at their limits still glints" {
  // Its near side is 40 mm up, and some places along that are rounded to just beyond it.
  wedge = Stroke { name: "Wedge", points: [point(700, 500), point(885, 600), point(800, 685)] }
  tab = open_with([wedge])
  choose_stroke(tab, "Wedge")
  for (slider, limit) in [("Depth", "300"), ("Turn", "100"), ("Tip", "100")] {
    tab.type(slider, limit)
  }

  expect tab.has_text(css(".extent"), "its near end is 40 mm above")
  expect glints_at(tab, 88.5, 60.0) and glints_at(tab, 84.3, 64.3)
}

test "a solid hides the line behind it, until the line is brought in front" {
  tab = open_box_and_line()
  choose_stroke(tab, "Box")
  expect glints_at(tab, 80.0, 60.0)
  tab.click("Solid")
  expect not glints_at(tab, 80.0, 60.0) and glints_at(tab, 60.0, 60.0)
  choose_stroke(tab, "Line")
  expect tab.is_disabled("Solid")
  tab.type("Depth", "110")
  expect glints_at(tab, 80.0, 60.0)
}

test "Delete removes just the selected stroke, and Undo brings it back in its place" {
  tab = open_box_and_line()
  choose_stroke(tab, "Box")
  tab.click("Delete")
  expect tab.texts(css(".name")) == ["Line"] and tab.texts(css(".editor h2")) == ["Depth"]
  choose_stroke(tab, "Line")
  tab.click("Undo")
  expect tab.texts(css(".name")) == ["Box", "Line"] and tab.texts(css(".editor h2")) == ["Depth"]
}

test "a half-made change is dropped when another tab replaces the drawing" {
  tab = open_box_and_line()
  choose_stroke(tab, "Line")
  slide_depth_to_bottom(tab)
  expect tab.value("Depth") == "-300"
  other = open_tab("/")
  choose_example(other, "Caged star")
  other.click("Open it")
  wait(200ms)
  tab.pointer_up()
  choose_stroke(tab, "Star")
  expect saved_strokes(tab) == examples.Example.cage.drawing().strokes
}

test "a new stroke's row is scrolled into view" {
  tab = open_with(List.filled(40, box(700, 400, 900, 800)))
  draw(tab, [(100, 100), (300, 100)])
  expect tab.bounding_box(css(".name", text: "Curve 1"))
    .overlaps(tab.bounding_box(css("#stroke-list")))
}

test "with a depth step, the readings, the list and the side view still go by the drawing" {
  wire = line(point(400, 600), point(1200, 600), depth: 130)
  tab = open_with([wire])
  tab.click("2 mm")
  choose_stroke(tab, "Line")
  expect tab.attribute("Depth", "aria-valuetext") == "13 mm above"
  expect tab.texts(css(".strokes li small")) == ["13 mm above"]
  expect tab.attribute(css(".side-view path"), "d") == "M 400 -130 L 400 -130 1200 -130"
  expect saved_strokes(tab) == [wire]
  for (depth, words) in [
    ("-130", "Its arcs have a radius of 13 mm. Depth steps make it 14 mm."),
    ("120", "Its arcs have a radius of 12 mm."),
    ("0", "Its arcs have a radius of 0.1 mm."),
  ] {
    tab.type("Depth", depth)
    expect tab.texts(css(".extent")) == [words]
  }

  tab.click("5 mm")
  tab.type("Depth", "20")
  expect tab.texts(css(".extent"))
    == ["Its arcs have a radius of 2 mm. Depth steps make them nicks."]
}

fn flip_favor(tab: BrowserTab, name: Str) {
  choose_stroke(tab, name)
  tab.click("Favor")
}

// The names of the strokes that the list marks as favored.
fn marked(tab: BrowserTab) -> List<Text> { tab.texts(css("#stroke-list li:has(.favored) .name")) }

// How many arcs the template's stepped sheets have for each of these radii, in millimeters.
fn arcs_on_sheets(tab: BrowserTab, radii: [Int]) -> List<Int> {
  headings = radii.map(it => "Set the compass to {it} mm")
  var arcs = List.filled(radii.size, 0)
  for sheet in read_sheets(tab) {
    at = headings.find(sheet.heading) else panic("a stray sheet")
    arcs[at] += sheet.arcs.bytes.count(it => it == 'M')
  }

  arcs
}

// How many arcs the template labels with this radius, at Exact.
fn arcs_labeled(tab: BrowserTab, radius: Str) -> Int {
  read_sheets(tab).sum(sheet => sheet.labels.count(it => it == radius))
}

test "favored lines keep their arcs, and share the room as they would if none were favored" {
  tab = open_with([
    Stroke { ..line(point(180, 500), point(1420, 500), depth: 200), name: "First" },
    Stroke { ..line(point(180, 540), point(1420, 540), depth: 150), name: "Second" },
    Stroke { ..line(point(180, 580), point(1420, 580), depth: 100), name: "Third" },
  ])

  tab.click("By hand")
  tab.click("5 mm")
  expect tally(tab) == "80 arcs · 16 crowded out"
  expect arcs_on_sheets(tab, [10, 15, 20]) == [17, 31, 32]
  for (name, arcs) in [("Third", [32, 17, 31]), ("Second", [32, 32, 16]), ("First", [17, 31, 32])] {
    flip_favor(tab, name)
    expect tally(tab) == "80 arcs · 16 crowded out" and tab.is_checked("Favor")
    expect arcs_on_sheets(tab, [10, 15, 20]) == arcs
  }

  tab.click("Undo")
  expect arcs_on_sheets(tab, [10, 15, 20]) == [32, 32, 16]
  expect tab.texts(css(".editor h2")) == ["First"] and not tab.is_checked("Favor")
  expect marked(tab) == ["Second", "Third"]
}

test "a favored line takes the place of one that runs along it, until it's switched off" {
  tab = open_with([
    Stroke { ..line(point(400, 600), point(1200, 600), depth: 100), name: "Near" },
    Stroke { ..line(point(400, 610), point(1200, 610), depth: 90), name: "Far" },
  ])

  tab.click("By hand")
  choose_stroke(tab, "Far")
  for (at_10, at_9) in [(21, 2), (2, 21), (21, 2)] {
    expect tally(tab) == "23 arcs · 19 crowded out"
    expect glints_at(tab, 80.0, 60.0) == (at_10 == 21)
      and glints_at(tab, 80.0, 61.0) == (at_9 == 21)
    expect (arcs_labeled(tab, "10"), arcs_labeled(tab, "9")) == (at_10, at_9)
    tab.click("Favor")
  }
}

test "favoring a line doesn't bring it out from behind a solid" {
  tab = open_with([
    solid(box(600, 400, 1000, 800, depth: 120)),
    line(point(220, 600), point(1380, 600), depth: 80),
  ])

  tab.click("By hand")
  tab.click("5 mm")
  expect tally(tab) == "60 arcs · 10 points always hidden"
  flip_favor(tab, "Line")
  expect marked(tab) == ["Line"] and tally(tab) == "60 arcs · 10 points always hidden"
}

test "the caged star keeps all its points once it's favored, and after a reload or by a link" {
  // The star is the only part of Caged star that's 5 mm from the plate.
  star_radius = "5"
  tab = open_with([])
  choose_example(tab, "Caged star")
  tab.click("By hand")
  expect arcs_labeled(tab, star_radius) == 46 and marked(tab).is_empty()
  flip_favor(tab, "Star")
  expect arcs_labeled(tab, star_radius) == 50 and marked(tab) == ["Star"]
  friend = open_tab(copied_link(tab), browser: "friend")
  tab.reload()
  for visitor in [tab, friend] {
    expect arcs_labeled(visitor, star_radius) == 50 and marked(visitor) == ["Star"]
    expect tally(visitor).starts_with("194 arcs ·") and tally(visitor).ends_with("· 20 crowded out")
  }
}

test "a line from an older link isn't favored, and nor is one that's drawn after a favored one" {
  tab = open_with([])
  tab.visit("/#{old_links.version_2_by_hand}")
  choose_stroke(tab, "Line 1")
  expect tally(tab) == "21 arcs" and not tab.is_checked("Favor")
  tab.click("Favor")
  expect tally(tab) == "21 arcs" and tab.is_checked("Favor")
  tab.click(css(".draw button", text: "Line"))
  draw(tab, [(100, 100), (300, 100)])
  expect tab.texts(css(".editor h2")) == ["Line 2"] and not tab.is_checked("Favor")
  expect marked(tab) == ["Line 1"]
}

test "the list shows a favored stroke's mark and reads it out, and the switch has its tip" {
  tab = open_with([box(700, 400, 900, 800), favored(dot(point(100, 100)))])
  expect tab.name_of(css("#stroke-list li:first-child button")) == "Box 10 mm above"
  expect tab.name_of(css("#stroke-list li:last-child button")) == "Dot favored 10 mm above"
  expect tab.is_visible(css(".favored svg"))
  choose_stroke(tab, "Dot")
  tab.hover(role(:switch, "Favor"))
  wait(1s)
  expect tab.is_visible("Other strokes thin out first")
}

test "Favor is beside Solid on a phone and on a laptop" {
  tab = open_box_and_line()
  choose_stroke(tab, "Box")
  for (width, height) in [(320, 600), (390, 800), (1160, 640)] {
    tab.resize(width, height)
    left = tab.bounding_box(css(".editor label", text: "Solid"))
    right = tab.bounding_box(css(".editor label", text: "Favor"))
    expect left.y == right.y and left.x + left.width < right.x
    expect right.x + right.width <= F64(width) and not tab.overflows_horizontally(css(".editor"))
  }
}

test "neither switch's tip covers Delete" {
  tab = open_box_and_line()
  choose_stroke(tab, "Box")
  for label in ["Solid", "Favor"] {
    tab.hover(role(:switch, label))
    wait(1s)
    expect not tab.bounding_box(css("[role=tooltip]")).overlaps(tab.bounding_box("Delete"))
  }
}
