import test_tabs { open_tab }

import ./drawing { Drawing }
import ./helpers { box, line, point }
import ./page_helpers { chosen_detail, copied_link, open_with, saved_strokes, tally }

with test_tabs

test "a copied link shows a friend the same drawing" {
  tab = open_with([box(100, 100, 200, 160, depth: -70)])
  friend = open_tab(copied_link(tab), browser: "friend")
  expect saved_strokes(friend) == saved_strokes(tab) and friend.address() == "/"
}

test "a link brings its detail, which then outlasts a reload" {
  tab = open_with([line(point(400, 600), point(1200, 600))])
  tab.click("By hand")
  expect tally(tab) == "21 arcs"
  friend = open_tab(copied_link(tab), browser: "friend")
  expect chosen_detail(friend) == "By hand" and tally(friend) == "21 arcs"
  friend.reload()
  expect chosen_detail(friend) == "By hand" and tally(friend) == "21 arcs"
}

test "a link asks before it replaces someone's own drawing" {
  (mine, theirs) = (box(100, 100, 200, 160), box(500, 500, 900, 900))
  address = "/#{link.pack(Drawing { strokes: [theirs] }, :by_hand)}"
  tab = open_with([mine])
  tab.visit(address)
  tab.press("ctrl+p")
  tab.click("Keep mine")
  expect saved_strokes(tab) == [mine] and not tab.is_visible("Scratch it by hand")
  expect chosen_detail(tab) == "Medium"
  tab.visit(address)
  tab.click("Open it")
  expect saved_strokes(tab) == [theirs] and chosen_detail(tab) == "By hand"
  tab.click("Undo")
  expect saved_strokes(tab) == [mine] and chosen_detail(tab) == "By hand"
}

test "a link to the drawing that's already there sets just its detail" {
  tab = open_with([box(100, 100, 200, 160)])
  address = copied_link(tab)
  tab.click("Fine")
  tab.visit(address)
  expect chosen_detail(tab) == "Medium" and tab.is_disabled("Undo")
}

test "an older link opens at the detail that's chosen" {
  tab = open_with([])
  tab.visit("/#AQABAAZMaW5lIDEETAPoA-gAAAACAZACWASwAlg")
  expect saved_strokes(tab).map(it => it.points) == [[point(400, 600), point(1200, 600)]]
  expect chosen_detail(tab) == "Medium" and tally(tab) == "41 arcs"
}

test "a damaged link says so, and changes nothing" {
  tab = open_with([box(100, 100, 200, 160)])

  // The second gets as far as saying By hand.
  for address in ["/#AQAB", "/#AgACAAE"] {
    tab.reload()
    tab.visit(address)
    expect tab.is_visible("That link is damaged, or has been cut short.")
    expect saved_strokes(tab).size == 1 and chosen_detail(tab) == "Medium"
  }
}
