import test_tabs { css, wait }

import ./drawing { Stroke }
import ./helpers { box, line, point, shading, solid }
import ./page_helpers {
  drag_through, draw, glints_at, is_near, open_by_hand, open_with, saved_strokes, set_candle, tally,
}

with test_tabs

test "a stroke is ink while it's drawn, and then turns into glints at the chosen depth" {
  tab = open_with([])
  expect tab.is_visible("Draw something")
  tab.type("Draw at", "-200")
  drag_through(tab, [(400, 400), (600, 400), (800, 400), (800, 700)])
  expect tab.count(css(".draft")) == 1 and saved_strokes(tab).is_empty()
  tab.pointer_up()
  expect tab.count(css(".draft")) == 0 and not tab.is_visible("Draw something")

  [stroke] = saved_strokes(tab) else panic("there should be one stroke")
  expect stroke.name == "Curve 1" and stroke.depth == -200
  expect is_near(stroke.points, [(400, 400), (800, 400), (800, 700)])
  set_candle(tab, 30)
  expect glints_at(tab, 90.0, 42.68) and not glints_at(tab, 40.0, 40.0)
}

test "a stroke appears under the pen even when the candle is to one side" {
  tab = open_with([])
  set_candle(tab, -30)
  drag_through(tab, [(400, 400)])
  (ink, plate) = (tab.bounding_box(css(".draft")), tab.bounding_box(css(".plate")))
  expect (ink.x - plate.x).is_near(plate.width / 4.0, 3.0)
  tab.pointer_up()
  expect glints_at(tab, 40.0, 40.0)
  expect is_near(saved_strokes(tab)[0].points, [(325, 420)])
}

test "only loops are made solid, and a click with a shape makes nothing" {
  tab = open_with([])
  tab.click("Make loops solid")
  draw(tab, [(100, 100), (300, 100), (300, 300)])
  for tool in ["Line", "Box", "Ring", "Star"] {
    tab.click(tool)
    draw(tab, [(400, 400), (700, 600)])
    draw(tab, [(900, 900)])
  }

  expect saved_strokes(tab).map(it => "{it.name} {it.is_solid}")
    == ["Curve 1 false", "Line 1 false", "Box 1 true", "Ring 1 true", "Star 1 true"]
}

test "a drag of 1 mm with Line makes nothing, and one of 2 mm makes a line" {
  tab = open_with([])
  tab.click("By hand")
  tab.click("Line")
  draw(tab, [(400, 400), (410, 400)])
  expect saved_strokes(tab).is_empty()
  draw(tab, [(400, 400), (420, 400)])
  expect tab.texts(css(".name")) == ["Line 1"] and tally(tab) == "2 arcs"
}

test "a stroke that's full ends there and says so, and the rest of the drag draws nothing" {
  set_time_limit(240s)
  tab = open_by_hand(1366, 768)
  notice = "That stroke is full. Lift the pen, and start another."
  for pass, (x, y) in shading(500) {
    tab.point_at(css(".overlay"), F64(x), F64(y))
    if pass == 0 { tab.pointer_down() }
    if pass == 399 {
      expect not tab.is_visible(notice) and tab.count(css(".draft")) == 1
    }

    if pass == 402 {
      expect tab.is_visible(notice) and tab.count(css(".draft")) == 0
    }
  }

  tab.pointer_up()
  expect tab.screen().split_text(notice).list().size == 2
  [stroke] = saved_strokes(tab) else panic("there should be one stroke")
  expect is_near(stroke.points, shading(399))
  tab.click("Undo")
  expect saved_strokes(tab).is_empty() and tab.is_disabled("Undo")
  draw(tab, [(100, 100), (300, 100)])
  expect is_near(saved_strokes(tab)[0].points, [(100, 100), (300, 100)])
}

test "a stroke that leaves the plate stops at its edge" {
  tab = open_with([])
  tab.click("Line")
  draw(tab, [(400, 400), (1900, 400)])
  expect is_near(saved_strokes(tab)[0].points, [(400, 400), (1600, 400)])
}

test "a second finger doesn't draw, and a touch that's interrupted leaves nothing" {
  (tab, plate) = (open_with([]), css(".overlay"))
  tab.finger_down(plate, 200.0, 200.0)
  tab.finger_down(plate, 900.0, 900.0, finger: 2)
  tab.finger_move(plate, 1000.0, 900.0, finger: 2)
  tab.finger_up(finger: 2)
  tab.finger_move(plate, 600.0, 200.0)
  tab.finger_up()
  tab.finger_down(plate, 200.0, 500.0)
  tab.finger_move(plate, 600.0, 500.0)
  tab.cancel_touch()
  expect saved_strokes(tab).size == 1 and tab.count(css(".draft")) == 0
  expect is_near(saved_strokes(tab)[0].points, [(200, 200), (600, 200)])
}

test "the candle waits while a stroke is drawn, and then sways on" {
  tab = open_with([])
  tab.click("Sway the candle")
  wait(500ms)
  drag_through(tab, [(400, 400), (600, 400)])
  held_at = tab.value("Candle")
  wait(2s)
  tab.pointer_up()
  wait(1s)
  expect tab.value("Candle") == held_at
  wait(1s)
  expect tab.value("Candle") != held_at
}

test "the Light tool moves the candle, and draws nothing" {
  tab = open_with([])
  tab.click("Light")
  draw(tab, [(800, 600), (1200, 300)])
  expect tab.value("Candle") == "20" and saved_strokes(tab).is_empty()
}

test "a full plate says so" {
  tab = open_with(List.filled(100, box(100, 100, 140, 140)))
  draw(tab, [(400, 400), (600, 400)])
  expect tab.is_visible("The plate holds 100 strokes. Delete one to make room.")
  expect saved_strokes(tab).size == 100
}

test "a stroke is picked where it appears, and moving it is one step" {
  // With the candle at 30°, this box appears 15 mm to the right and 4 mm down.
  tab = open_with([box(1000, 100, 1100, 200), box(400, 400, 500, 500, depth: -300)])
  set_candle(tab, 30)
  tab.click("Move")
  draw(tab, [(400, 450)])
  expect tab.count(css(".guide.selected")) == 0
  draw(tab, [(550, 490), (552, 490)])
  expect tab.count(css(".guide.selected")) == 1 and tab.is_disabled("Undo")
  draw(tab, [(550, 490), (600, 600), (750, 790)])
  expect is_near(saved_strokes(tab)[1].points, [(600, 700), (700, 700), (700, 800), (600, 800)])
  tab.click("Undo")
  expect saved_strokes(tab)[1] == box(400, 400, 500, 500, depth: -300) and tab.is_disabled("Undo")
}

test "a move that's interrupted puts the stroke back" {
  tab = open_with([box(400, 400, 500, 500)])
  tab.click("Move")
  tab.finger_down(css(".overlay"), 400.0, 450.0)
  tab.finger_move(css(".overlay"), 800.0, 450.0)
  expect glints_at(tab, 90.0, 40.0)
  tab.cancel_touch()
  expect glints_at(tab, 40.0, 40.0) and tab.is_disabled("Undo")
}

test "Erase takes a line from 3.2 mm away, and not from 3.8 mm" {
  wire = line(point(400, 600), point(1200, 600))
  tab = open_with([wire])
  tab.click("Erase")
  draw(tab, [(800, 638)])
  expect saved_strokes(tab) == [wire]
  draw(tab, [(800, 632)])
  expect saved_strokes(tab).is_empty()
}

test "Erase takes a line before a solid, and the nearer of two solids first" {
  (near, far) = (solid(box(200, 200, 900, 900, 200)), solid(box(300, 300, 1000, 1000, -200)))
  tab = open_with([near, far, box(500, 500, 700, 700)])
  tab.click("Erase")
  draw(tab, [(1400, 100)])
  draw(tab, [(500, 600)])
  expect saved_strokes(tab) == [near, far]
  draw(tab, [(500, 600)])
  expect saved_strokes(tab) == [far]
}

test "Erase takes the solid that's in front at the place that's clicked" {
  // The ramp's middle is behind the wall, but at 110 mm across it's 16 mm in front.
  ramp = Stroke { ..solid(box(400, 300, 1200, 900, depth: 0)), lean_across: 70 }
  wall = solid(box(300, 200, 1300, 1000, depth: 50))
  tab = open_with([ramp, wall])
  tab.click("Erase")
  draw(tab, [(1100, 600)])
  expect saved_strokes(tab) == [wall]
  tab.click("Undo")
  draw(tab, [(500, 600)])
  expect saved_strokes(tab) == [ramp]
}

test "the wheel doesn't scroll the plate from under a stroke that's held" {
  tab = open_with([box(400, 400, 800, 800)])
  tab.resize(800, 600)
  tab.click("Move")
  tab.scroll_by(css(".overlay"), 0.0, -1000.0)
  top = tab.bounding_box(css(".plate")).y
  drag_through(tab, [(800, 600)])
  tab.scroll_by(css(".overlay"), 0.0, 60.0)
  wait(500ms)
  tab.pointer_up()
  expect saved_strokes(tab) == [box(400, 400, 800, 800)] and tab.is_disabled("Undo")
  expect tab.bounding_box(css(".plate")).y == top
  tab.scroll_by(css(".overlay"), 0.0, 60.0)
  expect tab.bounding_box(css(".plate")).y < top
}
