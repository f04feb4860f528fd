import random
import test_tabs { BrowserTab, css, open_blank_tab, open_tab, wait }

import ./helpers { box, dot, line, point, solid }
import ./page_helpers {
  choose_example, choose_stroke, chosen_detail, chosen_step, copied_link, draw, open_with,
  read_sheets, summary, tally,
}

with test_tabs

test "a deleted stroke's number is used again, Undo and Redo retrace that, and an edit ends Redo" {
  tab = open_with([])
  tab.click("Line")
  for y in [200, 400, 600] { draw(tab, [(400, y), (800, y)]) }
  choose_stroke(tab, "Line 2")
  tab.click("Delete")
  draw(tab, [(400, 800), (800, 800)])
  expect tab.texts(css(".name")) == ["Line 1", "Line 3", "Line 2"]
  tab.click("Undo")
  tab.click("Undo")
  expect tab.texts(css(".name")) == ["Line 1", "Line 2", "Line 3"]
  tab.press("ctrl+y")
  expect tab.texts(css(".name")) == ["Line 1", "Line 3"] and tab.is_enabled("Redo")
  tab.click("Box")
  draw(tab, [(1000, 200), (1200, 400)])
  expect tab.is_disabled("Redo")
}

test "Undo goes back 100 steps, and a key that changes nothing isn't one" {
  set_time_limit(120s)
  tab = open_with([line(point(400, 600), point(1200, 600), depth: -300)])
  choose_stroke(tab, "Line")
  reading = css(".strokes li small")
  tab.press("[")
  expect tab.texts(reading) == ["30 mm below"] and tab.is_disabled("Undo")
  for _ in 0..60 { tab.press("]") }
  for _ in 0..41 { tab.press("[") }
  expect tab.texts(reading) == ["11 mm below"]
  for _ in 0..100 {
    expect tab.is_enabled("Undo")
    tab.click("Undo")
  }

  expect tab.texts(reading) == ["29 mm below"] and tab.is_disabled("Undo")
}

test "the detail outlasts a reload, a blank plate and an example" {
  tab = open_tab("/")
  tab.click("By hand")
  tab.reload()
  expect chosen_detail(tab) == "By hand"
  tab.click("Compass template")
  expect summary(tab) == "216 arcs on 7 sheets"
  tab.click("Close")
  tab.click("Blank plate")
  expect chosen_detail(tab) == "By hand"
  choose_example(tab, "Caged star")
  expect chosen_detail(tab) == "By hand"
}

test "a detail that's missing or can't be read is Fine, and the drawing still opens" {
  tab = open_with([line(point(400, 600), point(1200, 600))])
  for text in [none, some(`"coarse"`), some(`{`)] {
    tab.click("Medium")
    tab.store(:local, "detail", text, is_heard: false)
    tab.reload()
    expect chosen_detail(tab) == "Fine" and tally(tab) == "68 arcs"
  }
}

test "changing the detail is no Undo step, and doesn't end Undo in another tab" {
  tab = open_with([])
  expect tab.is_disabled("Undo")
  draw(tab, [(400, 400), (600, 400)])
  open_tab("/").click("By hand")
  wait(200ms)
  expect chosen_detail(tab) == "By hand"
  tab.click("Undo")
  expect tally(tab) == "0 arcs" and chosen_detail(tab) == "By hand" and tab.is_disabled("Undo")
}

test "the detail can still be changed when the browser's storage is full" {
  tab = open_with([line(point(400, 600), point(1200, 600))])
  tab.set_storage_full(true)
  tab.click("By hand")
  expect tally(tab) == "21 arcs"
}

fn open_with_two_dots() -> BrowserTab {
  open_with([dot(point(800, 600), depth: 90), dot(point(800, 600), depth: 110)])
}

test "the depth step outlasts a reload, a blank plate and an example" {
  tab = open_with_two_dots()
  expect chosen_step(tab) == "Exact" and tally(tab) == "2 arcs"
  tab.click("2 mm")
  expect tally(tab) == "2 arcs"
  tab.click("5 mm")
  tab.reload()
  expect chosen_step(tab) == "5 mm" and tally(tab) == "1 arc · 1 crowded out"
  tab.click("Blank plate")
  tab.click("Start afresh")
  expect chosen_step(tab) == "5 mm"
  choose_example(tab, "Caged star")
  expect chosen_step(tab) == "5 mm"
}

test "a depth step that's missing or can't be read is Exact, and the detail stays" {
  tab = open_with_two_dots()
  for text in [none, some(`"ten_mm"`), some(`{`)] {
    tab.click("5 mm")
    tab.store(:local, "depth_step", text, is_heard: false)
    tab.reload()
    expect chosen_step(tab) == "Exact" and chosen_detail(tab) == "Medium" and tally(tab) == "2 arcs"
  }
}

test "changing the depth step is no Undo step, and doesn't end Undo in another tab" {
  tab = open_with([])
  tab.click("2 mm")
  expect tab.is_disabled("Undo")
  draw(tab, [(400, 400), (600, 400)])
  open_tab("/").click("5 mm")
  wait(200ms)
  expect chosen_step(tab) == "5 mm"
  tab.click("Undo")
  expect tally(tab) == "0 arcs" and chosen_step(tab) == "5 mm" and tab.is_disabled("Undo")
}

// Something that a person can do, in their first tab or in a second one.
type Step = choose | choose_elsewhere | choose_depth_step | draw | make_solid | raise | undo

fn take_step(tab: BrowserTab, step: Step, detail: Detail, depth_step: DepthStep) {
  match step {
    :choose => tab.click(detail.title)
    :choose_elsewhere => {
      other = open_tab("/")
      other.click(detail.title)
      wait(200ms)
      other.close()
    }
    :choose_depth_step => tab.click(depth_step.title)
    :draw => draw(tab, [(300, 300), (600, 320), (400, 500), (300, 300)])
    :make_solid => tab.click("Make loops solid")
    :raise => tab.press("]")
    :undo => tab.press("ctrl+z")
  }
}

// A run takes seconds, so there are only a few. Each takes every step, in an order of its own.
test "whatever was done, a reload or a link gives the same sheets" {
  set_time_limit(120s)
  run = each(0..6)
  (mine, theirs) = (Detail.all[run % 3], Detail.all[(run + 1 + run / 3) % 3])
  var steps: List<Step> = Step.all, dice = random.new(u64(run))
  dice.shuffle(edit steps)
  tab = open_with([solid(box(400, 400, 600, 600)), line(point(300, 500), point(700, 500), -100)])
  for step in steps { take_step(tab, step, mine, DepthStep.all[run / 2]) }
  had = read_sheets(tab)
  expect not had.is_empty()

  friend = open_blank_tab(browser: "friend")
  friend.set_reduced_motion(true)
  friend.visit("/")
  friend.click(theirs.title)
  friend.click(DepthStep.all[(run / 2 + 1 + run % 2) % 3].title)
  friend.visit(copied_link(tab))
  expect read_sheets(friend) == had
  for visitor in [tab, friend] {
    visitor.reload()
    expect read_sheets(visitor) == had
  }
}
