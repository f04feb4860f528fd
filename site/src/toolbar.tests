import test_tabs { BrowserTab, css, open_tab, wait }

import ./helpers { box, line, point }
import ./link
import ./page_helpers {
  choose_example, choose_stroke, copied_link, draw, open_with, saved_strokes, tally,
}
import ./settings { Settings }

with test_tabs

test "clearing the plate and opening an example are saved, and can be undone and redone" {
  tab = open_with([box(100, 100, 200, 160)])
  expect tab.is_disabled("Undo") and tab.is_disabled("Redo")
  tab.click("Blank plate")
  tab.click("Start afresh")
  tab.click("Blank plate")
  expect tally(tab) == "0 arcs"
  choose_example(tab, "Caged star")
  expect saved_strokes(tab).size == 13
  tab.click("Undo")
  tab.click("Undo")
  expect tally(tab) == "16 arcs" and tab.is_disabled("Undo")
  tab.click("Redo")
  tab.reload()
  expect tally(tab) == "0 arcs"
}

test "a change in another tab shows here, and Undo can't erase it" {
  tab = open_with([box(100, 100, 200, 160)])
  choose_example(tab, "Night sail")
  tab.click("Open it")
  open_tab("/").click("Blank plate")
  wait(200ms)
  expect tally(tab) == "0 arcs" and tab.is_disabled("Undo")
}

test "a saved drawing that's damaged gives way to the first example" {
  tab = open_with([])
  tab.store(:local, "drawing", `{"strokes":[{"name":"Lost","points":[{"x":-5,"y":0}]}]}`)
  tab.reload()
  newcomer = open_tab("/", browser: "new")
  newcomer.click("Medium")
  expect tally(tab) == tally(newcomer) and tally(tab) != "0 arcs"
}

test "looking at an example and then leaving doesn't lose someone's own drawing" {
  mine = box(100, 100, 200, 160)
  tab = open_with([mine])
  choose_example(tab, "Night sail")
  tab.reload()
  expect saved_strokes(tab) == [mine]
}

test "saying no keeps a drawing, and Undo brings it back after saying yes" {
  mine = box(100, 100, 200, 160)
  tab = open_with([mine])
  tab.click("Blank plate")
  tab.click("Keep mine")
  choose_example(tab, "Caged star")
  tab.press("escape")
  expect saved_strokes(tab) == [mine] and tab.is_disabled("Undo")
  choose_example(tab, "Caged star")
  expect tab.is_visible("Open “Caged star”?")
  tab.click("Open it")
  expect saved_strokes(tab).size == 13
  tab.click("Undo")
  expect saved_strokes(tab) == [mine]
}

test "an example gives way without a question, until it's been drawn on" {
  tab = open_with([])
  for title in ["Planet", "Caged star"] { choose_example(tab, title) }

  draw(tab, [(100, 100), (300, 100)])
  tab.click("Blank plate")
  expect tab.is_visible("Start a blank plate?") and saved_strokes(tab).size == 14
}

const warning = "It will replace the one on your plate, and only one is saved. "
  + "To keep yours, choose Keep mine and then Copy link."

fn friends_link() -> Text {
  "/#{link.pack(Drawing { strokes: [box(500, 500, 900, 900)] }, Settings(:by_hand, :exact))}"
}

fn keep_mine(tab: BrowserTab, question: Str) {
  expect tab.is_visible(question) and tab.is_visible(warning)
  expect not tab.has_text(css("dialog"), "Undo")
  tab.click("Keep mine")
}

test "each question says to keep a drawing by its link, which brings it back" {
  mine = line(point(100, 100), point(600, 300))
  tab = open_with([mine])
  choose_example(tab, "Night sail")
  keep_mine(tab, "Open “Night sail”?")
  tab.click("Blank plate")
  keep_mine(tab, "Start a blank plate?")
  tab.visit(friends_link())
  keep_mine(tab, "Open the shared drawing?")

  address = copied_link(tab)
  choose_example(tab, "Night sail")
  tab.click("Open it")
  expect saved_strokes(tab).size == 11
  tab.visit(address)
  expect saved_strokes(tab) == [mine]
}

type Sequel = many_edits | edit_in_another_tab | reload

test "a drawing that's kept as the question says comes back, whatever happens next" {
  set_time_limit(120s)
  mine = box(100, 100, 200, 160)
  tab = open_with([mine])
  tab.visit(friends_link())
  keep_mine(tab, "Open the shared drawing?")
  address = copied_link(tab)
  tab.visit(friends_link())
  tab.click("Open it")
  choose_stroke(tab, "Box")
  match Sequel.all[each(0..3)] {
    :many_edits => for i in 0..100 {
      tab.press_in("Turn", if i < 50 { "right" } else { "left" })
    }
    :edit_in_another_tab => draw(open_tab("/"), [(100, 100), (300, 100)])
    :reload => tab.reload()
  }

  wait(200ms)
  tab.visit(address)
  tab.click("Open it")
  expect saved_strokes(tab) == [mine]
}
