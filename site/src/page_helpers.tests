import test_tabs { BrowserTab, css, wait }

// Puts the candle at a bearing, and waits for it to get there.
pub fn set_candle(tab: BrowserTab, degrees: Int) {
  tab.type("Candle", "{degrees}")
  wait(1s)
}

// How opaque one of the plate's canvases is at a place, which is given in millimeters.
fn opacity(tab: BrowserTab, canvas: Str, x: F64, y: F64) -> Int {
  per_mm = tab.bounding_box(css(".plate")).width / 160.0
  tab.color_at(css(canvas), x * per_mm, y * per_mm).a
}

pub fn glints_at(tab: BrowserTab, x: F64, y: F64) -> Bool { opacity(tab, "#glints", x, y) > 150 }
pub fn is_dark_at(tab: BrowserTab, x: F64, y: F64) -> Bool { opacity(tab, "#glints", x, y) == 0 }

// A scratch is thinner than a pixel, so this looks just above and below the place too.
pub fn is_scratched_at(tab: BrowserTab, x: F64, y: F64) -> Bool {
  [-0.2, 0.0, 0.2].any(offset => opacity(tab, "#scratches", x, y + offset) > 28)
}
