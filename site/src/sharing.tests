import test_tabs { open_tab }

import ./drawing { Drawing }
import ./helpers { box, line, point }
import ./old_links
import ./page_helpers {
  chosen_detail, chosen_step, copied_link, open_with, saved_strokes, summary, tally,
}
import ./settings { Settings }

with test_tabs

test "a copied link shows a friend the same drawing" {
  tab = open_with([box(100, 100, 200, 160, depth: -70)])
  friend = open_tab(copied_link(tab), browser: "friend")
  expect saved_strokes(friend) == saved_strokes(tab) and friend.address() == "/"
}

type RefusingCopier {}

RefusingCopier is Copier {
  fn write(self, _text: Str) -> Copier.write { :refused }
}

const copied = "A link to this drawing has been copied."
const refused = "This browser wouldn't copy the link."

test "Copy link says that it has copied the link" {
  tab = open_with([box(100, 100, 200, 160)])
  tab.click("Copy link")
  expect tab.is_visible(copied) and not tab.is_visible(refused)
}

test "if the browser refuses, Copy link says so instead" with Copier = RefusingCopier {} {
  tab = open_with([box(100, 100, 200, 160)])
  tab.click("Copy link")
  expect tab.is_visible(refused) and not tab.is_visible(copied)
}

test "a link brings its detail, which then outlasts a reload" {
  tab = open_with([line(point(400, 600), point(1200, 600))])
  tab.click("By hand")
  expect tally(tab) == "21 arcs"
  friend = open_tab(copied_link(tab), browser: "friend")
  expect chosen_detail(friend) == "By hand" and tally(friend) == "21 arcs"
  friend.reload()
  expect chosen_detail(friend) == "By hand" and tally(friend) == "21 arcs"
}

test "Planet at 2 mm is the same after a reload, and from its link in a fresh browser" {
  tab = open_tab("/")
  tab.click("By hand")
  tab.click("2 mm")
  friend = open_tab(copied_link(tab), browser: "friend")
  tab.reload()
  for visitor in [tab, friend] {
    visitor.click("Compass template")
    expect summary(visitor) == "216 arcs on 17 sheets, 13 compass settings"
  }
}

test "an older link sets Exact if it has a detail, and otherwise leaves the step alone" {
  tab = open_with([])
  tab.click("5 mm")
  tab.visit("/#{old_links.version_1}")
  expect (chosen_detail(tab), chosen_step(tab), tally(tab)) == ("Medium", "5 mm", "41 arcs")
  tab.click("Undo")
  expect tally(tab) == "0 arcs"
  tab.visit("/#{old_links.version_2_by_hand}")
  expect (chosen_detail(tab), chosen_step(tab), tally(tab)) == ("By hand", "Exact", "21 arcs")
}

test "a link asks before it replaces someone's own drawing" {
  (mine, theirs) = (box(100, 100, 200, 160), box(500, 500, 900, 900))
  address = "/#{link.pack(Drawing { strokes: [theirs] }, Settings(:by_hand, :two_mm))}"
  tab = open_with([mine])
  tab.click("5 mm")
  tab.visit(address)
  tab.press("ctrl+p")
  tab.click("Keep mine")
  expect saved_strokes(tab) == [mine] and not tab.is_visible("Scratch it by hand")
  expect chosen_detail(tab) == "Medium" and chosen_step(tab) == "5 mm"
  tab.visit(address)
  tab.click("Open it")
  expect saved_strokes(tab) == [theirs] and chosen_detail(tab) == "By hand"
  expect chosen_step(tab) == "2 mm"
  tab.click("Undo")
  expect saved_strokes(tab) == [mine] and chosen_detail(tab) == "By hand"
  expect chosen_step(tab) == "2 mm"
}

test "a link to the drawing that's already there sets just its detail" {
  tab = open_with([box(100, 100, 200, 160)])
  address = copied_link(tab)
  tab.click("Fine")
  tab.visit(address)
  expect chosen_detail(tab) == "Medium" and tab.is_disabled("Undo")
}

test "an older link opens at the detail that's chosen" {
  tab = open_with([])
  tab.visit("/#{old_links.version_1}")
  expect saved_strokes(tab).map(it => it.points) == [[point(400, 600), point(1200, 600)]]
  expect chosen_detail(tab) == "Medium" and tally(tab) == "41 arcs"
}

test "a damaged link says so, and changes nothing" {
  tab = open_with([box(100, 100, 200, 160)])
  tab.click("5 mm")

  // The second gets as far as saying By hand, and the third says 2 mm as well.
  for address in ["/#AQAB", "/#AgACAAE", "/#AwACAAEAAQ"] {
    tab.reload()
    tab.visit(address)
    expect tab.is_visible("That link is damaged, or has been cut short.")
    expect saved_strokes(tab).size == 1 and chosen_detail(tab) == "Medium"
    expect chosen_step(tab) == "5 mm"
  }
}
