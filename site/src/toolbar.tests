import test_tabs { open_tab, role, wait }

import ./helpers { box }
import ./page_helpers { draw, open_with, saved_strokes, tally }

with test_tabs

test "clearing the plate and opening an example are saved, and can be undone and redone" {
  tab = open_with([box(100, 100, 200, 160)])
  expect tab.is_disabled("Undo") and tab.is_disabled("Redo")
  tab.click("Blank plate")
  tab.click("Start afresh")
  tab.click("Blank plate")
  expect tally(tab) == "0 arcs"
  tab.click("Examples")
  tab.click("Caged star")
  expect saved_strokes(tab).size == 13
  tab.click("Undo")
  tab.click("Undo")
  expect tally(tab) == "16 arcs" and tab.is_disabled("Undo")
  tab.click("Redo")
  tab.reload()
  expect tally(tab) == "0 arcs"
}

test "a change in another tab shows here, and Undo can't erase it" {
  tab = open_with([box(100, 100, 200, 160)])
  tab.click("Examples")
  tab.click("Night sail")
  tab.click("Open it")
  open_tab("/").click("Blank plate")
  wait(200ms)
  expect tally(tab) == "0 arcs" and tab.is_disabled("Undo")
}

test "a saved drawing that's damaged gives way to the first example" {
  tab = open_with([])
  tab.store(:local, "drawing", `{"strokes":[{"name":"Lost","points":[{"x":-5,"y":0}]}]}`)
  tab.reload()
  newcomer = open_tab("/", browser: "new")
  newcomer.click("Medium")
  expect tally(tab) == tally(newcomer) and tally(tab) != "0 arcs"
}

test "looking at an example and then leaving doesn't lose someone's own drawing" {
  mine = box(100, 100, 200, 160)
  tab = open_with([mine])
  tab.click("Examples")
  tab.click("Night sail")
  tab.reload()
  expect saved_strokes(tab) == [mine]
}

test "saying no keeps a drawing, and Undo brings it back after saying yes" {
  mine = box(100, 100, 200, 160)
  tab = open_with([mine])
  tab.click("Blank plate")
  tab.click("Keep mine")
  tab.click("Examples")
  tab.click("Caged star")
  tab.press("escape")
  expect saved_strokes(tab) == [mine] and tab.is_disabled("Undo")
  tab.click("Examples")
  tab.click("Caged star")
  expect tab.is_visible("Open “Caged star”?")
  tab.click("Open it")
  expect saved_strokes(tab).size == 13
  tab.click("Undo")
  expect saved_strokes(tab) == [mine]
}

test "an example gives way without a question, until it's been drawn on" {
  tab = open_with([])
  for title in ["Planet", "Caged star"] {
    tab.click("Examples")
    tab.click(role(:menuitem, title))
  }

  draw(tab, [(100, 100), (300, 100)])
  tab.click("Blank plate")
  expect tab.is_visible("Start a blank plate?") and saved_strokes(tab).size == 14
}
