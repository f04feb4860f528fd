import test_tabs { BrowserTab, css, open_tab, role }

import ./drawing { Stroke }
import ./helpers { box, dot, line, point }
import ./page_helpers { choose_example, open_template, open_with, summary, tally }
import ./settings { Settings }

with test_tabs

const medium = Settings(:medium, :exact)
const by_hand = Settings(:by_hand, :exact)

// Presses one of the dialog's own buttons for the detail or the depth step.
fn choose_setting(tab: BrowserTab, title: Str) { tab.click(css("dialog button", text: title)) }

test "each arc is printed with its needle and its radius" {
  above = Stroke { name: "Above", points: [point(400, 100)], depth: 200 }
  below = Stroke { name: "Below", points: [point(900, 600)], depth: -125 }
  tab = open_template([above, below], medium)
  expect summary(tab) == "2 arcs on 1 sheet"
  expect tab.texts(css(".radius")) == ["20", "12.5"]
  expect tab.attribute(css(".radius", text: "20"), "y") == "-92"
  expect tab.attribute(css(".needles"), "d")
    == "M 400.0 -100.0 m -7 0 h 14 m -7 -7 v 14 M 900.0 725.0 m -7 0 h 14 m -7 -7 v 14"
  expect tab.attribute(css(".spokes"), "d")
    == "M 400.0 -100.0 L 400.0 100.0 M 900.0 725.0 L 900.0 600.0"

  // Each arc runs for 40.5° to either side, whose sine is 0.6494 and whose cosine is 0.7604.
  expect tab.attribute(css(".arcs"), "d")
    == "M 529.9 52.1 A 200 200 0 0 1 270.1 52.1 M 818.8 629.9 A 125 125 0 0 1 981.2 629.9"
}

test "an arc that a solid cuts in two is printed in two pieces" {
  dot = Stroke { name: "Dot", points: [point(800, 600)], depth: -200 }
  post = Stroke { ..box(830, 100, 870, 1100, depth: 0), is_solid: true }
  tab = open_template([dot, post], medium)
  curves = tab.attribute(css(".sheet:first-child .arcs"), "d") else ""
  expect curves.starts_with(
    "M 670.1 647.9 A 200 200 0 0 1 829.6 602.2 M 870.0 612.7 A 200 200 0 0 1 929.9 647.9"
  )
}

test "less detail takes fewer sheets" {
  tab = open_template([line(point(400, 600), point(680, 600))], medium)
  expect summary(tab) == "15 arcs on 4 sheets"
  choose_setting(tab, "By hand")
  expect tab.texts(css(".count")) == ["Sheet 1 of 2 · 4 arcs", "Sheet 2 of 2 · 4 arcs"]
  tab.click("Close")
  expect tab.count(css(".sheet")) == 0
}

test "on paper, the plate is its true size and the buttons are gone" {
  tab = open_template([Stroke { name: "Dot", points: [point(400, 100)], depth: 200 }], medium)
  expect tab.is_visible(role(:button, "Print"))
  tab.set_printing(true)
  pixels_per_mm = 96.0 / 25.4
  plate = tab.bounding_box(css(".sheet rect"))
  expect (plate.width / pixels_per_mm).is_near(160.0, 0.4)
  expect (plate.height / pixels_per_mm).is_near(120.0, 0.4)
  expect (tab.bounding_box(css(".ruler")).width / pixels_per_mm).is_near(100.0, 0.4)
  expect not tab.is_visible(role(:button, "Print")) and not tab.is_visible(css(".plate"))
}

test "a blank plate has nothing to print" {
  tab = open_template([], medium)
  expect tab.is_disabled("Print")
  expect tab.is_visible("There's nothing to scratch yet. Draw on the plate first.")
}

test "a stepped line takes one sheet and one setting, whether it's above or below" {
  (depth, needle_y) = each((130, 460), (-130, 740))
  tab = open_template([line(point(400, 600), point(1200, 600), depth)], by_hand)
  expect summary(tab) == "21 arcs on 2 sheets"
  choose_setting(tab, "2 mm")
  expect summary(tab) == "21 arcs on 1 sheet, 1 compass setting"
  expect tab.texts(css(".title")) == ["Set the compass to 14 mm"] and tab.count(css(".radius")) == 0
  expect tab.attribute(css(".needles"), "d")
    == List.filled_by(21, i => "M {400 + 40 * i}.0 {needle_y}.0 m -7 0 h 14 m -7 -7 v 14").join(" ")
  choose_setting(tab, "5 mm")
  expect tab.texts(css(".title")) == ["Set the compass to 15 mm"]
  choose_setting(tab, "Fine")
  expect summary(tab) == "68 arcs on 2 sheets, 1 compass setting"
}

test "nicks come first, and aren't a compass setting" {
  level = line(point(200, 600), point(1400, 600), depth: 0)
  tab = open_template([Stroke { ..level, lean_across: 20 }], by_hand)
  choose_setting(tab, "5 mm")
  expect summary(tab) == "31 arcs on 3 sheets, 2 compass settings"
  expect tab.texts(css(".title"))
    == ["Make a tiny nick at each cross", "Set the compass to 5 mm", "Set the compass to 10 mm"]
  expect tab.texts(css(".count"))
    == ["Sheet 1 of 3 · 7 arcs", "Sheet 2 of 3 · 12 arcs", "Sheet 3 of 3 · 12 arcs"]

  flat = open_template([level], by_hand)
  choose_setting(flat, "5 mm")
  expect summary(flat) == "31 arcs on 1 sheet"
  expect flat.texts(css(".title")) == ["Make a tiny nick at each cross"]
}

test "going back to Exact gives just the sheets that there were" {
  tab = open_tab("/")
  tab.click("By hand")
  tab.click("Compass template")
  had = List.filled_by(7, i => tab.attribute(css(".sheet:nth-child({i + 1}) .arcs"), "d"))
  labels = tab.texts(css(".sheet text"))
  choose_setting(tab, "2 mm")
  expect summary(tab) == "216 arcs on 17 sheets, 13 compass settings"
  choose_setting(tab, "Exact")
  expect summary(tab) == "216 arcs on 7 sheets" and tab.texts(css(".sheet text")) == labels
  expect List.filled_by(7, i => tab.attribute(css(".sheet:nth-child({i + 1}) .arcs"), "d")) == had
}

test "the instructions speak only of what's on the sheets" {
  set_time_limit(120s)
  (nick, deep) = (dot(point(400, 600), depth: 0), dot(point(800, 600)))
  topics = [
    "millimeters beside it",
    "Depth steps saves resetting",
    "gauge",
    "sheet of nicks",
    "compass with",
  ]
  for (strokes, step, expected) in [
    ([nick, deep], "Exact", [true, true, false, false, true]),
    ([nick, deep], "2 mm", [false, false, true, true, true]),
    ([deep, deep], "2 mm", [false, false, true, false, true]),
    ([nick, nick], "2 mm", [false, false, false, true, false]),
  ] {
    tab = open_template(strokes.map(it => it), by_hand)
    choose_setting(tab, step)
    words = tab.texts(css(".guide")).join("")
    expect topics.map(topic => words.contains(topic)) == expected
  }
}

test "with no sheets, the instructions still go by the depth step" {
  tab = open_template([], by_hand)
  for (step, has_labels) in [("Exact", true), ("2 mm", false)] {
    choose_setting(tab, step)
    expect tab.has_text(css(".guide"), "millimeters beside it") == has_labels
    expect tab.has_text(css(".guide"), "Depth steps saves resetting") == has_labels
    expect tab.has_text(css(".guide"), "gauge") == not has_labels
    expect tab.has_text(css(".guide"), "compass with")
  }
}

test "the depth steps and Print are in view on a small laptop" {
  tab = open_with([dot(point(800, 600))])
  tab.resize(1160, 640)
  tab.click("Compass template")
  (guide, foot) = (tab.bounding_box(css(".guide")), tab.bounding_box(css(".foot")))
  expect foot.y + foot.height <= guide.y + guide.height + 0.5
}

// This is the example in README.md.
test "Night sail at By hand and 5 mm takes seven sheets and four settings" {
  tab = open_tab("/")
  choose_example(tab, "Night sail")
  tab.click("By hand")
  tab.click("5 mm")
  expect tally(tab) == "249 arcs · 44 trimmed · 15 points always hidden · 11 crowded out"
  tab.click("Compass template")
  expect summary(tab) == "249 arcs on 7 sheets, 4 compass settings"
  expect tab.texts(css(".title"))
    == [5, 5, 15, 15, 25, 30, 30].map(radius => "Set the compass to {radius} mm")
}
