import test_tabs { BrowserTab, css, open_tab, role, wait }

import ./drawing { Stroke }
import ./examples
import ./helpers { box, dot, favored, grid, line, point }
import ./page_helpers {
  choose_example, choose_stroke, draw, glints_at, open_with, saved_strokes, set_candle,
}

with test_tabs

// A box that's 10 mm above the plate, and a line that passes 20 mm behind it.
fn open_box_and_line() -> BrowserTab {
  open_with([box(700, 400, 900, 800), line(point(500, 600), point(1100, 600), depth: -100)])
}

// This leaves the pointer down.
fn slide_depth_to_bottom(tab: BrowserTab) {
  slider = css("input[aria-label=Depth]")
  tab.point_at(slider, 80.0, 10.0)
  tab.pointer_down()
  for x in [60.0, 30.0, 1.0] { tab.point_at(slider, x, 10.0) }
}

test "the list gives each stroke's depth, and a new stroke is selected" {
  tab = open_box_and_line()
  draw(tab, [(100, 100), (300, 100)])
  expect tab.texts(css(".strokes li"))
    == ["Box 10 mm above", "Line 10 mm below", "Curve 1 15 mm above"]
  expect tab.texts(css(".editor h2")) == ["Curve 1"]
}

test "every stroke of a full plate is listed, and the last can be given a depth" {
  tab = open_with(grid().map(at => dot(at)))
  expect tab.count(css(".strokes li")) == 100
  tab.click(css(".strokes li:last-child button"))
  tab.type("Depth", "-70")
  expect saved_strokes(tab).map(it => it.depth) == List.filled(99, 100) + [-70]
}

test "the depth sets the radius, and sliding it is one step" {
  tab = open_box_and_line()
  choose_stroke(tab, "Line")
  slide_depth_to_bottom(tab)
  tab.pointer_up()
  expect tab.texts(css(".extent")) == ["Its arcs have a radius of 30 mm."]
  set_candle(tab, 30)
  expect glints_at(tab, 125.0, 64.02)
  expect saved_strokes(tab).map(it => it.depth) == [100, -300]
  tab.click("Undo")
  expect tab.value("Depth") == "-100" and tab.is_disabled("Undo")
}

test "Turn and Tip lean a stroke the way that they say" {
  tab = open_box_and_line()
  choose_stroke(tab, "Box")
  tab.type("Turn", "50")
  tab.type("Tip", "-100")
  expect tab.texts(css(".editor .reading"))
    == ["10 mm above", "right nearer, 50%", "top nearer, 100%"]
  expect tab.texts(css(".extent"))
    == ["Its far end is 15 mm below, and its near end is 35 mm above."]

  // The top right corner is the nearest, so it slides the farthest.
  set_candle(tab, -30)
  expect glints_at(tab, 107.5, 35.31)
}

fn lean_readings(tab: BrowserTab) -> List<Text> { tab.texts(css(".editor .reading"))[1..] }

test "Turn gives the lean that the limit leaves, and keeps its setting" {
  tab = open_with([line(point(200, 600), point(1400, 600), depth: 150)])
  choose_stroke(tab, "Line")
  tab.type("Turn", "40")
  expect lean_readings(tab) == ["right nearer, 40%", "flat"]
  tab.type("Turn", "100")
  expect lean_readings(tab) == ["right nearer, 42% (limit)", "flat"]
  tab.type("Depth", "0")
  expect lean_readings(tab) == ["right nearer, 67% (limit)", "flat"]
  expect tab.value("Turn") == "100"
  expect tab.attribute(css("input[aria-label=Turn]"), "aria-valuetext")
    == "right nearer, 67% (limit)"
}

test "the limit holds back Turn and Tip together" {
  tab = open_with([box(200, 200, 1400, 1000, depth: 0)])
  choose_stroke(tab, "Box")
  tab.type("Turn", "100")
  tab.type("Tip", "50")
  expect lean_readings(tab) == ["right nearer, 50% (limit)", "bottom nearer, 25% (limit)"]
}

test "a stroke with all its sliders at their limits still glints" {
  // Its near side is 40 mm up, and some places along that are rounded to just beyond it.
  wedge = Stroke { name: "Wedge", points: [point(700, 500), point(885, 600), point(800, 685)] }
  tab = open_with([wedge])
  choose_stroke(tab, "Wedge")
  for (slider, limit) in [("Depth", "300"), ("Turn", "100"), ("Tip", "100")] {
    tab.type(slider, limit)
  }

  expect tab.has_text(css(".extent"), "its near end is 40 mm above")
  expect glints_at(tab, 88.5, 60.0) and glints_at(tab, 84.3, 64.3)
}

test "a solid hides the line behind it, until the line is brought in front" {
  tab = open_box_and_line()
  choose_stroke(tab, "Box")
  expect glints_at(tab, 80.0, 60.0)
  tab.click("Solid")
  expect not glints_at(tab, 80.0, 60.0) and glints_at(tab, 60.0, 60.0)
  choose_stroke(tab, "Line")
  expect tab.is_disabled("Solid")
  tab.type("Depth", "110")
  expect glints_at(tab, 80.0, 60.0)
}

test "Delete removes just the selected stroke, and Undo brings it back in its place" {
  tab = open_box_and_line()
  choose_stroke(tab, "Box")
  tab.click("Delete")
  expect tab.texts(css(".name")) == ["Line"] and tab.texts(css(".editor h2")) == ["Depth"]
  choose_stroke(tab, "Line")
  tab.click("Undo")
  expect tab.texts(css(".name")) == ["Box", "Line"] and tab.texts(css(".editor h2")) == ["Depth"]
}

test "a half-made change is dropped when another tab replaces the drawing" {
  tab = open_box_and_line()
  choose_stroke(tab, "Line")
  slide_depth_to_bottom(tab)
  expect tab.value("Depth") == "-300"
  other = open_tab("/")
  choose_example(other, "Caged star")
  other.click("Open it")
  wait(200ms)
  tab.pointer_up()
  choose_stroke(tab, "Star")
  expect saved_strokes(tab) == examples.Example.cage.drawing().strokes
}

test "a new stroke's row is scrolled into view" {
  tab = open_with(List.filled(40, box(700, 400, 900, 800)))
  draw(tab, [(100, 100), (300, 100)])
  expect tab.bounding_box(css(".name", text: "Curve 1"))
    .overlaps(tab.bounding_box(css("#stroke-list")))
}

test "with a depth step, the readings, the list and the side view still go by the drawing" {
  wire = line(point(400, 600), point(1200, 600), depth: 130)
  tab = open_with([wire])
  tab.click("2 mm")
  choose_stroke(tab, "Line")
  expect tab.attribute("Depth", "aria-valuetext") == "13 mm above"
  expect tab.texts(css(".strokes li small")) == ["13 mm above"]
  expect tab.attribute(css(".side-view path"), "d") == "M 400 -130 L 400 -130 1200 -130"
  expect saved_strokes(tab) == [wire]
  for (depth, words) in [
    ("-130", "Its arcs have a radius of 13 mm. Depth steps make it 14 mm."),
    ("120", "Its arcs have a radius of 12 mm."),
    ("0", "Its arcs have a radius of 0.1 mm."),
  ] {
    tab.type("Depth", depth)
    expect tab.texts(css(".extent")) == [words]
  }

  tab.click("5 mm")
  tab.type("Depth", "20")
  expect tab.texts(css(".extent"))
    == ["Its arcs have a radius of 2 mm. Depth steps make them nicks."]
}

test "the list shows a favored stroke's mark and reads it out, and the switch has its tip" {
  tab = open_with([box(700, 400, 900, 800), favored(dot(point(100, 100)))])
  expect tab.name_of(css("#stroke-list li:first-child button")) == "Box 10 mm above"
  expect tab.name_of(css("#stroke-list li:last-child button")) == "Dot favored 10 mm above"
  expect tab.is_visible(css(".favored svg"))
  choose_stroke(tab, "Dot")
  tab.hover(role(:switch, "Favor"))
  wait(1s)
  expect tab.is_visible("Other strokes thin out first")
}

test "Favor is beside Solid on a phone and on a laptop" {
  tab = open_box_and_line()
  choose_stroke(tab, "Box")
  for (width, height) in [(320, 600), (390, 800), (1160, 640)] {
    tab.resize(width, height)
    left = tab.bounding_box(css(".editor label", text: "Solid"))
    right = tab.bounding_box(css(".editor label", text: "Favor"))
    expect left.y == right.y and left.x + left.width < right.x
    expect right.x + right.width <= F64(width) and not tab.overflows_horizontally(css(".editor"))
  }
}

test "neither switch's tip covers Delete" {
  tab = open_box_and_line()
  choose_stroke(tab, "Box")
  for label in ["Solid", "Favor"] {
    tab.hover(role(:switch, label))
    wait(1s)
    expect not tab.bounding_box(css("[role=tooltip]")).overlaps(tab.bounding_box("Delete"))
  }
}
