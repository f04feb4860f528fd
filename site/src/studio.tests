import test_tabs { css, open_tab }

import ./page_helpers { chosen_detail }

with test_tabs

test "the detail outlasts a reload and a blank plate" {
  tab = open_tab("/")
  tab.click("By hand")
  tab.reload()
  expect chosen_detail(tab) == "By hand"
  tab.click("Compass template")
  expect tab.texts(css(".summary")) == ["216 arcs on 7 sheets"]
  tab.click("Close")
  tab.click("Blank plate")
  expect chosen_detail(tab) == "By hand"
}
