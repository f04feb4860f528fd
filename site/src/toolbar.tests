import test_tabs { open_tab, wait }

import ./helpers { box }
import ./page_helpers { open_with, saved_strokes, tally }

with test_tabs

test "clearing the plate and opening an example are saved, and can be undone and redone" {
  tab = open_with([box(100, 100, 200, 160)])
  expect tab.is_disabled("Undo") and tab.is_disabled("Redo")
  tab.click("Blank plate")
  tab.click("Blank plate")
  expect tally(tab) == "0 arcs"
  tab.click("Examples")
  tab.click("Caged star")
  expect saved_strokes(tab).size == 13
  tab.click("Undo")
  tab.click("Undo")
  expect tally(tab) == "16 arcs" and tab.is_disabled("Undo")
  tab.click("Redo")
  tab.reload()
  expect tally(tab) == "0 arcs"
}

test "a change in another tab shows here, and Undo can't erase it" {
  tab = open_with([box(100, 100, 200, 160)])
  tab.click("Examples")
  tab.click("Night sail")
  open_tab("/").click("Blank plate")
  wait(200ms)
  expect tally(tab) == "0 arcs" and tab.is_disabled("Undo")
}

test "a saved drawing that's damaged gives way to the first example" {
  tab = open_with([])
  tab.store(:local, "drawing", `{"strokes":[{"name":"Lost","points":[{"x":-5,"y":0}]}]}`)
  tab.reload()
  expect tally(tab) == tally(open_tab("/", browser: "new")) and tally(tab) != "0 arcs"
}

test "looking at an example and then leaving doesn't lose someone's own drawing" {
  mine = box(100, 100, 200, 160)
  tab = open_with([mine])
  tab.click("Examples")
  tab.click("Night sail")
  tab.reload()
  expect saved_strokes(tab) == [mine]
}
