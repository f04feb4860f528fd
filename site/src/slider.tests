import test_tabs { BrowserTab, css, wait }

import ./drawing { Stroke }
import ./examples { Example }
import ./helpers { box }
import ./page_helpers { choose_example, choose_stroke, open_on_phone, saved_strokes }
import ./wording

with test_tabs

// Its depth is between two of the slider's steps.
const mine = box(100, 100, 200, 160, depth: 98)

fn track(label: Str) -> Text { css("input[aria-label='{label}']") }
fn reading(tab: BrowserTab, label: Str) -> Text? { tab.attribute(track(label), "aria-valuetext") }

// Puts a finger on a slider's track, this far from the left of the screen.
fn touch(tab: BrowserTab, label: Str, x: F64) {
  tab.finger_down(track(label), x - tab.bounding_box(track(label)).x, 10.0)
}

// Returns how far the page has scrolled.
fn swipe(tab: BrowserTab, label: Str, x: F64, right: F64, down: F64) -> F64 {
  touch(tab, label, x)
  before = tab.bounding_box(track(label))
  tab.finger_move(track(label), x - before.x + right, 10.0 + down)
  tab.finger_up()
  wait(500ms)
  before.y - tab.bounding_box(track(label)).y
}

test "a swipe up from Depth's track scrolls the page, and leaves the stroke where it was" {
  tab = open_on_phone([mine])
  choose_example(tab, "Night sail")
  tab.click("Open it")
  choose_stroke(tab, "Hull")
  expect swipe(tab, "Depth", 70.0, 0.0, -120.0) > 50.0
  expect reading(tab, "Depth") == "6 mm above"
  tab.click("Undo")
  expect saved_strokes(tab) == [mine]

  tab.click("Redo")
  choose_stroke(tab, "Hull")
  expect swipe(tab, "Depth", 70.0, 0.0, -120.0) > 50.0
  tab.reload()
  choose_stroke(tab, "Hull")
  expect reading(tab, "Depth") == "6 mm above"

  touch(tab, "Depth", 70.0)
  tab.finger_up()
  expect saved_strokes(tab)[5].depth < 0
  tab.click("Undo")
  expect saved_strokes(tab) == Example.boat.drawing().strokes and tab.is_disabled("Undo")
}

const labels: List<Text> = ["Draw at", "Depth", "Turn", "Tip"]

fn settings(tab: BrowserTab) -> List<(Text, Text?)> {
  labels.map(label => (tab.value(track(label)), reading(tab, label)))
}

test "no swipe that scrolls changes a slider, saves anything or adds an Undo step" {
  set_time_limit(120s)
  label = labels[each(0..4)]
  tab = open_on_phone([mine])
  choose_stroke(tab, "Box")
  had = settings(tab)

  // A slider may start at the foot of the screen, so the first swipe has to make room for the
  // second. The middle of the screen is on the thumb of Turn and of Tip.
  for (x, right, down) in [(70.0, 0.0, -130.0), (330.0, -40.0, 90.0), (195.0, 60.0, -90.0)] {
    expect swipe(tab, label, x, right, down).abs() > 20.0
    expect settings(tab) == had
    expect saved_strokes(tab) == [mine] and tab.is_disabled("Undo")
  }

  choose_stroke(tab, "Box")
  expect saved_strokes(tab) == [mine] and tab.is_disabled("Undo")
}

type Way = tap | drag | key

test "after a swipe, a tap, a sideways drag or a key still sets a slider, in one step" {
  (label, way) = (each("Draw at", "Turn"), Way.all[each(0..3)])
  tab = open_on_phone([mine])
  choose_stroke(tab, "Box")
  before = tab.value(track(label)).to_int() else panic("a slider has a number")
  expect swipe(tab, label, 70.0, 0.0, -60.0) > 20.0 and tab.value(track(label)) == "{before}"
  match way {
    :tap => {
      touch(tab, label, 70.0)
      tab.finger_up()
    }
    :drag => {
      thumb = if label == "Turn" { 195.0 } else { 280.0 }
      expect swipe(tab, label, thumb, -100.0, 8.0) == 0.0
    }
    :key => tab.press_in(track(label), "left")
  }

  after = tab.value(track(label)).to_int() else panic("a slider has a number")
  expect after < before
  if label == "Turn" {
    expect saved_strokes(tab) == [Stroke { ..mine, lean_across: after }]
    tab.click("Undo")
  } else {
    expect reading(tab, label) == wording.depth(after)
  }

  expect saved_strokes(tab) == [mine] and tab.is_disabled("Undo")
}
