import test_tabs { open_blank_tab, open_tab, wait }

import ./page_helpers { glints_at, is_dark_at, is_scratched_at, set_candle }

with test_tabs

test "the candle sways until it's put somewhere, and then stays there" {
  tab = open_tab("/")
  tab.set_frame_rate(10)
  wait(2s)
  expect tab.value("Candle") == "30"
  set_candle(tab, -12)
  wait(1s)
  expect tab.attribute("Candle", "aria-valuetext") == "12° left"
  expect tab.attribute("Sway", "aria-pressed") == "false"
  tab.click("Sway")
  wait(1s)
  expect tab.value("Candle") != "-12"
}

test "the candle starts still for someone who has asked for less motion" {
  tab = open_blank_tab()
  tab.set_reduced_motion(true)
  tab.visit("/")
  wait(1s)
  expect tab.value("Candle") == "0"
}

test "a glint slides along its scratch as the candle moves" {
  // The tip of the first star is at (33, 16), and 30 mm below the plate.
  tab = open_tab("/")
  tab.set_frame_rate(10)
  set_candle(tab, 0)
  expect glints_at(tab, 33.0, 16.0) and is_dark_at(tab, 48.0, 20.02)
  set_candle(tab, 30)
  expect glints_at(tab, 48.0, 20.02) and is_dark_at(tab, 33.0, 16.0)
  expect is_scratched_at(tab, 33.0, 16.0) and is_scratched_at(tab, 48.0, 20.02)
  expect not is_scratched_at(tab, 33.0, 14.0)
}
