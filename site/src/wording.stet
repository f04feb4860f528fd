// How the page puts numbers into words.
import ./drawing { Stroke }
import ./geometry { in_mm }
import ./plate { Plate }

pub fn bearing(degrees: Int) -> Text {
  if degrees == 0 { return "In the middle" }
  "{degrees.abs()}° {if degrees < 0 { "left" } else { "right" }}"
}

pub fn depth(tenths: Int) -> Text {
  if tenths == 0 { return "at the surface" }
  "{in_mm(tenths.abs())} mm {if tenths > 0 { "above" } else { "below" }}"
}

pub fn turn(stroke: Stroke) -> Text { lean(stroke.lean_across, "left", "right") }
pub fn tip(stroke: Stroke) -> Text { lean(stroke.lean_down, "top", "bottom") }

fn lean(percent: Int, negative: Str, positive: Str) -> Text {
  if percent == 0 { return "flat" }
  "{if percent < 0 { negative } else { positive }} nearer, {percent.abs()}%"
}

// Describes a stroke by the depths of its farthest and nearest points.
pub fn extent(farthest: Int, nearest: Int) -> Text {
  if farthest == nearest {
    return "Its arcs have a radius of {in_mm(max(nearest.abs(), 1))} mm."
  }

  "Its far end is {depth(farthest)}, and its near end is {depth(nearest)}."
}

// What became of the drawing's points, leaving out whatever didn't happen to any.
pub fn tally(plate: Plate) -> Text {
  trimmed = plate.trimmed_count()
  var parts: List<Text> = [plate.arcs.size.with_noun("arc", "arcs")]
  if trimmed > 0 { parts.push("{trimmed.with_commas()} trimmed") }
  if plate.hidden > 0 {
    parts.push("{plate.hidden.with_noun("point", "points")} always hidden")
  }

  if plate.crowded_out > 0 { parts.push("{plate.crowded_out.with_commas()} crowded out") }
  parts.join(" · ")
}
