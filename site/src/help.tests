import test_tabs { css }

import ./page_helpers { open_with, set_candle }

test "the glints in the figures move as their captions say" with test_tabs {
  tab = open_with([])
  set_candle(tab, 30)
  tab.click("How it works")
  for (number, expected) in [(1, 590.0), (2, 470.0), (3, 210.0)] {
    x = tab.attribute(css("figure:nth-child({number}) .glint"), "cx") else ""
    expect (x.to_float() else 0.0).is_near(expected, 0.01)
  }
}

test "depth steps are explained" with test_tabs {
  tab = open_with([])
  tab.click("How it works")
  expect tab.texts(css(".help p")).any(it => it.starts_with("Depth steps") and it.contains("nick"))
}

test "Favor is explained" with test_tabs {
  tab = open_with([])
  tab.click("How it works")
  expect tab.texts(css(".help p")).any(it => it.starts_with("Favor") and it.contains("thin out"))
}
