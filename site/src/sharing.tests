import test_tabs { open_tab }

import ./drawing { Drawing }
import ./helpers { box, line, point }
import ./page_helpers { chosen_detail, copied_link, open_with, saved_strokes, tally }

with test_tabs

test "a copied link shows a friend the same drawing" {
  tab = open_with([box(100, 100, 200, 160, depth: -70)])
  friend = open_tab(copied_link(tab), browser: "friend")
  expect saved_strokes(friend) == saved_strokes(tab) and friend.address() == "/"
}

test "a link brings its detail, which then outlasts a reload" {
  tab = open_with([line(point(400, 600), point(1200, 600))])
  tab.click("By hand")
  expect tally(tab) == "21 arcs"
  friend = open_tab(copied_link(tab), browser: "friend")
  expect chosen_detail(friend) == "By hand" and tally(friend) == "21 arcs"
  friend.reload()
  expect chosen_detail(friend) == "By hand" and tally(friend) == "21 arcs"
}

test "a link asks before it replaces someone's own drawing" {
  (mine, theirs) = (box(100, 100, 200, 160), box(500, 500, 900, 900))
  address = "/#{link.pack(Drawing { strokes: [theirs] })}"
  tab = open_with([mine])
  tab.visit(address)
  tab.press("ctrl+p")
  tab.click("Keep mine")
  expect saved_strokes(tab) == [mine] and not tab.is_visible("Scratch it by hand")
  tab.visit(address)
  tab.click("Open it")
  expect saved_strokes(tab) == [theirs]
  tab.click("Undo")
  expect saved_strokes(tab) == [mine]
}

test "a damaged link says so, and changes nothing" {
  tab = open_with([box(100, 100, 200, 160)])
  tab.visit("/#AQAB")
  expect tab.is_visible("That link is damaged, or has been cut short.")
  expect saved_strokes(tab).size == 1
}
