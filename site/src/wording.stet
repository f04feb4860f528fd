// How the page puts numbers into words.
import ./depth_steps { DepthStep }
import ./drawing { Stroke }
import ./geometry { Bounds, in_mm }
import ./plate { Plate }
import ./template { Template }

// This is more than arithmetic can take from a lean in percent, and less than the limit ever does.
const rounding_error = 1e-9

pub fn bearing(degrees: Int) -> Text {
  if degrees == 0 { return "In the middle" }
  "{degrees.abs()}° {if degrees < 0 { "left" } else { "right" }}"
}

pub fn depth(tenths: Int) -> Text {
  if tenths == 0 { return "at the surface" }
  "{in_mm(tenths.abs())} mm {if tenths > 0 { "above" } else { "below" }}"
}

pub fn turn(stroke: Stroke) -> Text {
  bounds = Bounds.around(stroke.points)
  lean(stroke.lean_across, stroke.pane().slope.x, bounds.right - bounds.left, "left", "right")
}

pub fn tip(stroke: Stroke) -> Text {
  bounds = Bounds.around(stroke.points)
  lean(stroke.lean_down, stroke.pane().slope.y, bounds.bottom - bounds.top, "top", "bottom")
}

// Describes the slope that a slider's setting has led to, over a stroke's width or its height. If
// that's zero, there's no side to be nearer.
fn lean(setting: Int, slope: F64, size: Int, negative: Str, positive: Str) -> Text {
  if setting == 0 or size == 0 { return "flat" }

  // Unless the error is made up, a stroke that just fits may seem held back, and a half round down.
  percent = 100.0 * slope.abs() + rounding_error
  side = if setting < 0 { negative } else { positive }
  limit = if percent < F64(setting.abs()) { " (limit)" } else { "" }
  "{side} nearer, {percent.round().to_int_clamped()}%{limit}"
}

// Describes a stroke by the depths of its farthest and nearest points, as they were drawn. A radius
// that a step changes would mislead by itself, so then this gives both.
pub fn extent(farthest: Int, nearest: Int, step: DepthStep) -> Text {
  if farthest == nearest {
    drawn = "Its arcs have a radius of {in_mm(max(nearest.abs(), 1))} mm."
    stepped = step.nearest(nearest)
    if stepped == nearest { return drawn }
    if stepped == 0 { return "{drawn} Depth steps make them nicks." }
    return "{drawn} Depth steps make it {in_mm(stepped.abs())} mm."
  }

  "Its far end is {depth(farthest)}, and its near end is {depth(nearest)}."
}

// What became of the drawing's points, leaving out whatever didn't happen to any.
pub fn tally(plate: Plate) -> Text {
  trimmed = plate.trimmed_count()
  var parts: List<Text> = [plate.arcs.size.with_noun("arc", "arcs")]
  if trimmed > 0 { parts.push("{trimmed.with_commas()} trimmed") }
  if plate.hidden > 0 {
    parts.push("{plate.hidden.with_noun("point", "points")} always hidden")
  }

  if plate.crowded_out > 0 { parts.push("{plate.crowded_out.with_commas()} crowded out") }
  parts.join(" · ")
}

// How much work the template is.
pub fn summary(template: Template) -> Text {
  arcs = template.arc_count().with_noun("arc", "arcs")
  work = "{arcs} on {template.sheets.size.with_noun("sheet", "sheets")}"
  settings = template.setting_count()
  if settings == 0 { return work }
  "{work}, {settings.with_noun("compass setting", "compass settings")}"
}
