import test_tabs { css, role, wait }

import ./helpers { box }
import ./page_helpers { drag_through, draw, open_with, saved_strokes }

with test_tabs

test "keys choose a tool, set a stroke's depth, delete it and undo that" {
  tab = open_with([])
  tab.type("Draw at", "290")
  tab.press("b")
  draw(tab, [(400, 400), (600, 600)])
  for key in ["]", "]", "[", "["] { tab.press(key) }
  expect saved_strokes(tab).map(it => (it.name, it.depth)) == [("Box 1", 280)]
  tab.press("delete")
  expect saved_strokes(tab).is_empty()
  tab.press("ctrl+z")
  tab.press("ctrl+z")
  expect saved_strokes(tab)[0].depth == 290
  tab.press("ctrl+shift+z")
  expect saved_strokes(tab)[0].depth == 280
}

test "each tool has a key" {
  tab = open_with([])
  for (key, tool) in [
    ("l", "Line"),
    ("b", "Box"),
    ("r", "Ring"),
    ("s", "Star"),
    ("m", "Move"),
    ("e", "Erase"),
    ("c", "Light"),
    ("p", "Pen"),
  ] {
    tab.press(key)
    expect tab.texts(css(".tool-grid [aria-pressed=true]")) == [tool]
  }
}

test "W sets the candle swaying, and then leaves it where it has got to" {
  tab = open_with([])
  middle = tab.bounding_box(css(".candle"))
  tab.press("w")
  wait(1s)
  reached = tab.value("Candle")
  expect tab.is_checked("Sway the candle") and reached != "0"
  tab.press("w")
  expect not tab.is_checked("Sway the candle")

  // The flame takes a moment to catch up with the slider.
  wait(1s)
  resting = tab.bounding_box(css(".candle"))
  wait(2s)
  expect tab.value("Candle") == reached
  expect tab.bounding_box(css(".candle")) == resting and resting != middle
}

test "Escape drops a stroke that's being drawn" {
  tab = open_with([])
  drag_through(tab, [(400, 400), (600, 600)])
  tab.press("escape")
  tab.point_at(css(".overlay"), 700.0, 400.0)
  tab.pointer_up()
  expect saved_strokes(tab).is_empty()
}

test "deleting a stroke while it's being moved leaves the others alone" {
  tab = open_with([box(400, 400, 500, 500), box(900, 400, 1000, 500)])
  tab.press("m")
  drag_through(tab, [(400, 450), (600, 600)])
  tab.press("backspace")
  tab.point_at(css(".overlay"), 700.0, 400.0)
  tab.pointer_up()
  expect saved_strokes(tab) == [box(900, 400, 1000, 500)]
}

test "keys don't reach the drawing through a dialog" {
  tab = open_with([])
  draw(tab, [(400, 400), (600, 600)])
  tab.press("?")
  expect tab.is_visible(role(:dialog, "How it works"))
  tab.press("delete")
  tab.press("escape")
  expect saved_strokes(tab).size == 1 and tab.count(css("dialog")) == 0
  tab.press("ctrl+p")
  expect tab.is_visible(role(:dialog, "Compass template"))
}
