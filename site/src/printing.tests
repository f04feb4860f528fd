import test_tabs { css, role }

import ./drawing { Stroke }
import ./helpers { box, line, point }
import ./page_helpers { open_with }

with test_tabs

test "each arc is printed with its needle and its radius" {
  above = Stroke { name: "Above", points: [point(400, 100)], depth: 200 }
  below = Stroke { name: "Below", points: [point(900, 600)], depth: -125 }
  tab = open_with([above, below])
  tab.click("Compass template")
  expect tab.texts(css(".summary")) == ["2 arcs on 1 sheet"]
  expect tab.texts(css(".radius")) == ["20", "12.5"]
  expect tab.attribute(css(".radius", text: "20"), "y") == "-92"
  expect tab.attribute(css(".needles"), "d")
    == "M 400.0 -100.0 m -7 0 h 14 m -7 -7 v 14 M 900.0 725.0 m -7 0 h 14 m -7 -7 v 14"
  expect tab.attribute(css(".spokes"), "d")
    == "M 400.0 -100.0 L 400.0 100.0 M 900.0 725.0 L 900.0 600.0"

  // Each arc runs for 40.5° to either side, whose sine is 0.6494 and whose cosine is 0.7604.
  expect tab.attribute(css(".arcs"), "d")
    == "M 529.9 52.1 A 200 200 0 0 1 270.1 52.1 M 818.8 629.9 A 125 125 0 0 1 981.2 629.9"
}

test "an arc that a solid cuts in two is printed in two pieces" {
  dot = Stroke { name: "Dot", points: [point(800, 600)], depth: -200 }
  post = Stroke { ..box(830, 100, 870, 1100, depth: 0), is_solid: true }
  tab = open_with([dot, post])
  tab.click("Compass template")
  curves = tab.attribute(css(".sheet:first-child .arcs"), "d") else ""
  expect curves.starts_with(
    "M 670.1 647.9 A 200 200 0 0 1 829.6 602.2 M 870.0 612.7 A 200 200 0 0 1 929.9 647.9"
  )
}

test "less detail takes fewer sheets" {
  tab = open_with([line(point(400, 600), point(680, 600))])
  tab.click("Compass template")
  expect tab.texts(css(".summary")) == ["15 arcs on 4 sheets"]
  tab.click(css("dialog button", text: "By hand"))
  expect tab.texts(css(".count")) == ["Sheet 1 of 2 · 4 arcs", "Sheet 2 of 2 · 4 arcs"]
  tab.click("Close")
  expect tab.count(css(".sheet")) == 0
}

test "on paper, the plate is its true size and the buttons are gone" {
  tab = open_with([Stroke { name: "Dot", points: [point(400, 100)], depth: 200 }])
  tab.click("Compass template")
  expect tab.is_visible(role(:button, "Print"))
  tab.set_printing(true)
  pixels_per_mm = 96.0 / 25.4
  plate = tab.bounding_box(css(".sheet rect"))
  expect (plate.width / pixels_per_mm).is_near(160.0, 0.4)
  expect (plate.height / pixels_per_mm).is_near(120.0, 0.4)
  expect (tab.bounding_box(css(".ruler")).width / pixels_per_mm).is_near(100.0, 0.4)
  expect not tab.is_visible(role(:button, "Print")) and not tab.is_visible(css(".plate"))
}

test "a blank plate has nothing to print" {
  tab = open_with([])
  tab.click("Compass template")
  expect tab.is_disabled("Print")
  expect tab.is_visible("There's nothing to scratch yet. Draw on the plate first.")
}
