import test_tabs { BrowserTab, css, open_blank_tab, wait }

import json

import ./drawing { Drawing }
import ./examples { Example }
import ./helpers { box }
import ./page_helpers { saved_strokes }

with test_tabs

const mine = box(100, 100, 200, 160)

// Opens an example over a drawing of one's own, on a phone, and chooses one of its strokes.
fn open_on_phone(example: Example, name: Str) -> BrowserTab {
  tab = open_blank_tab()
  tab.store(:local, "drawing", json.encode(Drawing { strokes: [mine] }))
  tab.set_reduced_motion(true)
  tab.add_touch_screen()
  tab.resize(390, 800)
  tab.visit("/")
  tab.click("Examples")
  tab.click(example.title)
  tab.click("Open it")
  choose(tab, name)
  tab
}

fn choose(tab: BrowserTab, name: Str) { tab.click(css(".name", text: name)) }
fn track(label: Str) -> Text { css("input[aria-label='{label}']") }
fn reading(tab: BrowserTab, label: Str) -> Text? { tab.attribute(track(label), "aria-valuetext") }

// Puts a finger on a slider's track, this far from the left of the screen.
fn touch(tab: BrowserTab, label: Str, x: F64) {
  tab.finger_down(track(label), x - tab.bounding_box(track(label)).x, 10.0)
}

// Returns how far the page has scrolled.
fn swipe(tab: BrowserTab, label: Str, x: F64, right: F64, down: F64) -> F64 {
  touch(tab, label, x)
  before = tab.bounding_box(track(label))
  tab.finger_move(track(label), x - before.x + right, 10.0 + down)
  tab.finger_up()
  wait(500ms)
  before.y - tab.bounding_box(track(label)).y
}

test "a swipe up from Depth's track scrolls the page, and leaves the stroke where it was" {
  tab = open_on_phone(:boat, "Hull")
  expect swipe(tab, "Depth", 70.0, 0.0, -120.0) > 50.0
  expect reading(tab, "Depth") == "6 mm above"
  tab.click("Undo")
  expect saved_strokes(tab) == [mine]

  tab.click("Redo")
  choose(tab, "Hull")
  expect swipe(tab, "Depth", 70.0, 0.0, -120.0) > 50.0
  tab.reload()
  choose(tab, "Hull")
  expect reading(tab, "Depth") == "6 mm above"

  touch(tab, "Depth", 70.0)
  tab.finger_up()
  expect saved_strokes(tab)[5].depth < 0
  tab.click("Undo")
  expect saved_strokes(tab) == Example.boat.drawing().strokes and tab.is_disabled("Undo")
}
