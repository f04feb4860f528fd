import test_tabs { css, open_tab }

import ./page_helpers { draw, open_with, saved_strokes }

with test_tabs

test "the page and its dialogs fit a phone, a tablet and a laptop" {
  tab = open_with([])
  for (width, height) in [(340, 700), (390, 800), (800, 1100), (1000, 700), (1160, 640)] {
    tab.resize(width, height)
    draw(tab, [(400, 400), (600, 600)])
    for part in ["html", ".app > header", ".draw", ".editor", ".step-choice"] {
      expect not tab.overflows_horizontally(css(part))
    }

    for button in ["How it works", "Compass template"] {
      tab.click(button)
      expect not tab.overflows_horizontally(css("dialog"))
      tab.click("Close")
    }
  }

  expect saved_strokes(tab).size == 5
}

test "the page stands up to random use" {
  set_time_limit(120s)
  tab = open_tab("/")
  tab.set_frame_rate(4)
  tab.run_random_steps(80)
}
