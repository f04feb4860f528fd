import json
import test_tabs { BrowserTab, TestColor, css, open_blank_tab, role, wait }

import ./drawing { Drawing, Stroke }
import ./geometry { Point, Vector }
import ./helpers { Mouse }
import ./settings { Settings }

// A tab with no page yet, in which these strokes are saved and the candle will start still.
fn blank_tab_with(take strokes: List<Stroke>) -> BrowserTab {
  tab = open_blank_tab()
  tab.store(:local, "drawing", json.encode(Drawing { strokes }))
  tab.set_reduced_motion(true)
  tab
}

// Opens the page with these strokes saved, the candle still, and a point every 2 mm.
pub fn open_with(take strokes: List<Stroke>) -> BrowserTab {
  tab = blank_tab_with(strokes)
  tab.visit("/")
  tab.set_frame_rate(10)
  tab.click("Medium")
  tab
}

// Opens a blank plate at By hand, in a window of this size.
pub fn open_by_hand(width: Int, height: Int) -> BrowserTab {
  tab = open_with([])
  tab.click("By hand")
  tab.resize(width, height)
  tab
}

pub fn open_on_phone(take strokes: List<Stroke>) -> BrowserTab {
  tab = blank_tab_with(strokes)
  tab.add_touch_screen()
  tab.resize(390, 800)
  tab.visit("/")
  tab
}

// Clicks a stroke's row in the list.
pub fn choose_stroke(tab: BrowserTab, name: Str) { tab.click(css(".name", text: name)) }

// If the page asks before it opens the example, this leaves the question unanswered.
pub fn choose_example(tab: BrowserTab, title: Str) {
  tab.click("Examples")
  tab.click(role(:menuitem, title))
}

pub fn saved_strokes(tab: BrowserTab) -> List<Stroke> {
  text = tab.stored(:local, "drawing") else panic("nothing is saved")
  (json.try_decode<Drawing>(text) else panic("what's saved can't be read")).strokes
}

pub fn tally(tab: BrowserTab) -> Text { tab.texts(css(".tally")).join("") }

pub fn chosen_detail(tab: BrowserTab) -> Text {
  tab.texts(css(".tools [aria-label=Detail] [aria-pressed=true]")).join(" ")
}

pub fn chosen_step(tab: BrowserTab) -> Text {
  tab.texts(css(".tools [aria-label='Depth steps'] [aria-pressed=true]")).join(" ")
}

// Opens the page with these strokes and settings, and then opens its template.
pub fn open_template(take strokes: List<Stroke>, settings: Settings) -> BrowserTab {
  tab = open_with(strokes)
  tab.click(settings.detail.title)
  tab.click(settings.step.title)
  tab.click("Compass template")
  tab
}

// What the open template says about its arcs, sheets and compass settings.
pub fn summary(tab: BrowserTab) -> Text { tab.texts(css(".summary")).join("") }

// A sheet as the page shows it. Its arcs and its needles are each an SVG path.
pub data ShownSheet { heading: Text, labels: List<Text>, arcs: Text, needles: Text }

// Opens the template, reads every sheet, and closes it again.
pub fn read_sheets(tab: BrowserTab) -> List<ShownSheet> {
  tab.click("Compass template")
  var sheets = List<ShownSheet>()
  for i, heading in tab.texts(css(".sheet .title")) {
    own = ".sheet:nth-child({i + 1})"
    sheets.push(ShownSheet {
      heading,
      labels: tab.texts(css("{own} .radius")),
      arcs: tab.attribute(css("{own} .arcs"), "d") else panic("a sheet has arcs"),
      needles: tab.attribute(css("{own} .needles"), "d") else panic("a sheet has needles"),
    })
  }

  tab.click("Close")
  sheets
}

// Presses Copy link, and returns an address that a tab can visit.
pub fn copied_link(tab: BrowserTab) -> Text {
  tab.click("Copy link")
  (_, fragment) = (tab.copied() else "").cut('#')
  "/#{fragment else panic("no link was copied")}"
}

// Puts the candle at a bearing, and waits for it to get there.
pub fn set_candle(tab: BrowserTab, degrees: Int) {
  tab.type("Candle", "{degrees}")
  wait(1s)
}

// The color of one of the plate's canvases at a place, which is given in millimeters.
fn color(tab: BrowserTab, canvas: Str, x: F64, y: F64) -> TestColor {
  per_mm = tab.bounding_box(css(".plate")).width / 160.0
  tab.color_at(css(canvas), x * per_mm, y * per_mm)
}

fn opacity(tab: BrowserTab, canvas: Str, x: F64, y: F64) -> Int { color(tab, canvas, x, y).a }

// A glint's core is white, and the glow round it is yellow.
pub fn is_core_at(tab: BrowserTab, x: F64, y: F64) -> Bool { color(tab, "#glints", x, y).b > 230 }

pub fn glints_at(tab: BrowserTab, x: F64, y: F64) -> Bool { opacity(tab, "#glints", x, y) > 150 }
pub fn is_dark_at(tab: BrowserTab, x: F64, y: F64) -> Bool { opacity(tab, "#glints", x, y) == 0 }

// A scratch is thinner than a pixel, so this looks just above and below the place too.
pub fn is_scratched_at(tab: BrowserTab, x: F64, y: F64) -> Bool {
  [-0.2, 0.0, 0.2].any(offset => opacity(tab, "#scratches", x, y + offset) > 28)
}

// Presses the pointer at the first of these places on the plate, and drags it through the rest.
pub fn drag_through(tab: BrowserTab, places: [(Int, Int)]) {
  for i, (x, y) in places {
    tab.point_at(css(".overlay"), F64(x), F64(y))
    if i == 0 { tab.pointer_down() }
  }
}

pub fn draw(tab: BrowserTab, places: [(Int, Int)]) {
  drag_through(tab, places)
  tab.pointer_up()
}

// A slow mouse, on the pixels that the plate has in this tab.
pub fn mouse_in(tab: BrowserTab) -> Mouse {
  plate = tab.bounding_box(css(".plate"))
  pixel = 1600.0 / plate.width
  Mouse { pixel, origin: Vector { x: -plate.x, y: -plate.y } * pixel }
}

// The pointer lands on whole pixels, so a point may be a little off.
pub fn is_near(points: [Point], places: [(Int, Int)]) -> Bool {
  points.size == places.size
    and List
      .filled_by(points.size, i => i)
      .all(i => (points[i].x - places[i].0).abs() <= 2 and (points[i].y - places[i].1).abs() <= 2)
}
