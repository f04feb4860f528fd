// Paints the plate on three canvases, one over another: the metal, the scratches and the glints.
import browser
import math { pi }
import random

import ./arcs { Arc }
import ./geometry { plate_height, plate_width }
import ./plate { Glint, Plate }

const width = F64(plate_width)
const height = F64(plate_height)

// A glint reaches this far along its scratch, to either side.
const glint_reach = 3.5

// Clears a canvas, gives it this many pixels across, and returns a pen that draws in plate units.
pub fn fresh_pen(canvas: HTMLCanvasElement, pixels: Int) -> CanvasRenderingContext2D? {
  rows = pixels * plate_height / plate_width
  if canvas.width != pixels or canvas.height != rows {
    canvas.width = pixels
    canvas.height = rows
  }

  pen = try canvas.get_context("2d")
  pen.reset()
  pen.scale(F64(pixels) / width, F64(pixels) / width)
  pen
}

// The gold is brightest under the candle, and falls away into shadow.
pub fn metal(pen: CanvasRenderingContext2D, bearing: F64) {
  x = width / 2.0 + bearing * 17.0
  gold = pen.create_radial_gradient(x, -330, 240, x, -60, 1600)
  gold.add_color_stop(0, "#ffeca8")
  gold.add_color_stop(0.09, "#dcb148")
  gold.add_color_stop(0.24, "#a07620")
  gold.add_color_stop(0.48, "#6e4e11")
  gold.add_color_stop(0.75, "#4c340a")
  gold.add_color_stop(1, "#322106")
  pen.fill_style = gold
  pen.fill_rect(0, 0, width, height)
}

// The grain has a fixed seed, so that it doesn't shift when the plate is painted again.
pub fn grain(pen: CanvasRenderingContext2D) {
  var brush = random.new(79)
  for i in 0..900 {
    pen.fill_style = if i % 2 == 0 { "rgb(255 215 120 / 0.018)" } else { "rgb(40 20 0 / 0.03)" }
    pen.fill_rect((brush.float() * 1.5 - 0.5) * width, brush.float() * height, 800, 2)
  }
}

// A groove has a wall in shadow, and one just below it that catches the light.
pub fn scratches(pen: CanvasRenderingContext2D, plate: Plate) {
  // Every piece of every arc is traced from end to end, and nothing else is.
  claim before follow(_, arc, from, to) {
    plate.arcs.has(arc) and arc.spans.any(span => from == span.start() and to == span.end())
  }

  claim every arc in plate.arcs {
    every span in arc.spans { follow(_, arc, span.start(), span.end()) called }
  }

  pen.line_width = 1.4
  for (color, offset) in [("rgb(30 14 0 / 0.2)", -1.6), ("rgb(255 205 105 / 0.24)", 1.6)] {
    pen.translate(0, offset)
    pen.stroke_style = color
    for arc in plate.arcs {
      pen.begin_path()
      for span in arc.spans { follow(pen, arc, span.start(), span.end()) }
      pen.stroke()
    }
  }
}

// Adds the part of an arc between two bearings to the pen's path.
fn follow(pen: CanvasRenderingContext2D, arc: Arc, from: F64, to: F64) {
  (start, center) = (arc.place_at(from), arc.center())
  apex = if arc.sample.depth > 0 { pi / 2.0 } else { -pi / 2.0 }
  pen.move_to(start.x, start.y)
  pen.arc(center.x, center.y, arc.radius(), apex + from.to_radians(), apex + to.to_radians())
}

// The glow round a glint is painted once, and then stamped.
pub fn halo() -> OffscreenCanvas {
  canvas = OffscreenCanvas(64, 64)
  pen = canvas.get_context("2d") else return canvas
  glow = pen.create_radial_gradient(32, 32, 0, 32, 32, 32)
  glow.add_color_stop(0, "rgb(255 250 230 / 1)")
  glow.add_color_stop(0.16, "rgb(255 228 150 / 0.62)")
  glow.add_color_stop(0.45, "rgb(255 200 90 / 0.16)")
  glow.add_color_stop(1, "rgb(255 190 80 / 0)")
  pen.fill_style = glow
  pen.fill_rect(0, 0, 64, 64)
  canvas
}

pub fn glints(pen: CanvasRenderingContext2D, plate: Plate, bearing: F64, glow: OffscreenCanvas) {
  // A glint's core is where the candle puts it, and stays within one piece of a scratch.
  claim before follow(_, arc, from, to) {
    plate.arcs.has(arc)
      and arc.spans.any(span => span.start() <= from <= bearing <= to <= span.end())
  }

  // Every arc that's scratched at this bearing gets a core.
  claim every arc in plate.arcs {
    if arc.span_at(bearing) is not none { follow(_, arc, _, _) called }
  }

  pen.stroke_style = "#fffdf4"
  pen.line_width = 3.0
  pen.line_cap = :round
  for glint in plate.glints(bearing) {
    arc = plate.arcs[glint.arc]
    place = arc.place_at(bearing)
    flash = sparkle(arc, bearing)
    size = (if arc.sample.is_corner { 28.0 } else { 16.0 }) + 14.0 * flash

    // Farther glints are a little dimmer.
    pen.global_alpha = min(0.85 + F64(arc.sample.depth) / 3000.0 + flash, 1.0)
    pen.draw_image(glow, place.x - size, place.y - size, 2.0 * size, 2.0 * size)
    if flash > 0.05 {
      pen.draw_image(glow, place.x - 60.0 * flash, place.y - 4.0, 120.0 * flash, 8)
      pen.draw_image(glow, place.x - 4.0, place.y - 60.0 * flash, 8, 120.0 * flash)
    }

    streak(pen, arc, glint, bearing)
  }
}

// The bright core of a glint lies along its scratch, and stops where that does.
fn streak(pen: CanvasRenderingContext2D, arc: Arc, glint: Glint, bearing: F64) {
  spread = (glint_reach / F64(arc.radius())).to_degrees()
  pen.begin_path()
  follow(
    pen,
    arc,
    max(bearing - spread, glint.span.start()),
    min(bearing + spread, glint.span.end()),
  )
  pen.stroke()
}

// No scratch is perfectly smooth, so some flash as their glints pass a burr. This is from 0 to 1.
fn sparkle(arc: Arc, bearing: F64) -> F64 {
  burr = (arc.sample.at.x * 7919 + arc.sample.at.y * 104_729) % 401 - 200
  max(1.0 - (bearing - F64(burr)).abs() / 4.0, 0.0)
}
