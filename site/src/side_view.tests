import test_tabs { css }

import ./helpers { line, point }
import ./page_helpers { choose_stroke, open_with }

test "the side view puts what's above the plate over it, and marks the selected stroke"
    with test_tabs {
  ramp = Stroke { ..line(point(400, 0), point(800, 0), depth: -50), name: "Ramp", lean_across: 50 }
  tab = open_with([line(point(100, 900), point(300, 700), depth: 200), ramp])
  choose_stroke(tab, "Ramp")
  expect tab.attribute(css(".side-view path:not(.selected)"), "d")
    == "M 100 -200 L 100 -200 300 -200"
  expect tab.attribute(css(".side-view .selected"), "d") == "M 400 150 L 400 150 800 -50"
}
