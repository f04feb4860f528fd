import test_tabs { css, open_blank_tab, open_tab, wait }

import ./drawing { Stroke }
import ./helpers { box, line, point, solid }
import ./page_helpers { glints_at, is_dark_at, is_scratched_at, open_with, set_candle, tally }

with test_tabs

test "the candle sways until it's put somewhere, and then stays there" {
  tab = open_tab("/")
  tab.set_frame_rate(10)
  wait(2s)
  expect tab.value("Candle") == "30" and tab.is_visible("Drag the candle")
  set_candle(tab, -12)
  expect not tab.is_visible("Drag the candle")
  wait(1s)
  expect tab.attribute("Candle", "aria-valuetext") == "12° left"
  expect not tab.is_checked("Sway the candle")
  tab.click("Sway the candle")
  wait(1s)
  expect tab.value("Candle") != "-12"
}

test "the candle starts still for someone who has asked for less motion" {
  tab = open_blank_tab()
  tab.set_reduced_motion(true)
  tab.visit("/")
  wait(1s)
  expect tab.value("Candle") == "0"
}

test "a glint slides along its scratch as the candle moves" {
  // The tip of the first star is at (33, 16), and 30 mm below the plate.
  tab = open_tab("/")
  tab.set_frame_rate(10)
  set_candle(tab, 0)
  expect glints_at(tab, 33.0, 16.0) and is_dark_at(tab, 48.0, 20.02)
  set_candle(tab, 30)
  expect glints_at(tab, 48.0, 20.02) and is_dark_at(tab, 33.0, 16.0)
  expect is_scratched_at(tab, 33.0, 16.0) and is_scratched_at(tab, 48.0, 20.02)
  expect not is_scratched_at(tab, 33.0, 14.0)
}

test "a point above the plate has the bottom of a circle, and moves against the candle" {
  tab = open_with([line(point(800, 600), point(800, 200), depth: 200)])
  set_candle(tab, 30)
  expect glints_at(tab, 70.0, 57.32) and is_scratched_at(tab, 70.0, 57.32)
  expect is_dark_at(tab, 90.0, 57.32) and is_scratched_at(tab, 90.0, 57.32)
  expect not is_scratched_at(tab, 70.0, 62.68)
}

test "where a solid hides a point, there's neither a scratch nor a glint" {
  // The post covers the dot from 9° to 20°.
  dot = Stroke { name: "Dot", points: [point(800, 600)], depth: -200 }
  tab = open_with([dot, solid(box(830, 100, 870, 1100, depth: 0))])
  set_candle(tab, 14)
  expect not glints_at(tab, 84.84, 60.59) and not is_scratched_at(tab, 84.84, 60.59)
  set_candle(tab, -14)
  expect glints_at(tab, 75.16, 60.59) and is_scratched_at(tab, 75.16, 60.59)
  set_candle(tab, 30)
  expect glints_at(tab, 90.0, 62.68) and is_scratched_at(tab, 90.0, 62.68)
}

test "the tally says what became of the points" {
  // The wall has 40 points. A 3-point line is hidden behind it, and a dot peeps out at its side.
  wall = solid(box(700, 500, 900, 700))
  hidden = line(point(780, 600), point(820, 600), depth: 80)
  dot = Stroke { name: "Dot", points: [point(880, 600)], depth: -100 }
  tab = open_with([wall, hidden, dot, dot, dot])
  expect tally(tab) == "41 arcs · 1 trimmed · 3 points always hidden · 2 crowded out"
  tab.click("By hand")
  expect tally(tab) == "21 arcs · 1 trimmed · 2 points always hidden · 2 crowded out"
}

test "the candle stands on the side that the plate is lit from" {
  tab = open_with([])
  set_candle(tab, -40)
  (flame, plate) = (tab.bounding_box(css(".candle")), tab.bounding_box(css(".plate")))
  expect ((flame.x + flame.width / 2.0 - plate.x) / plate.width).is_near(0.075, 0.005)
  expect tab.color_at(css("#metal"), 50.0, 20.0).r > tab.color_at(css("#metal"), 650.0, 20.0).r + 80
}
