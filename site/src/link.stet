// Packs a drawing and its settings into text that's short enough to go in a link.
//
// The text is base64 of a version byte, the positions of the detail and the depth step in their
// tables, the number of strokes, and then each in turn. A stroke is its name's size, its name, its
// depth, its two leans, its flags, its number of points, and then each x and y. Every number takes
// two bytes, and those that may be negative have `offset` added.
import codec

import ./depth_steps { DepthStep }
import ./drawing { Drawing, Lean, Name, Outline, Stroke, StrokeDepth, max_strokes }
import ./geometry { Point, plate_height, plate_width }
import ./sampling { Detail }
import ./settings { Settings }

const version: u8 = 3
const version_without_step: u8 = 2
const version_without_detail: u8 = 1
const offset = 1000
const closed_flag = 1
const solid_flag = 2
const favored_flag = 4

pub fn pack(drawing: Drawing, settings: Settings) -> Text {
  claim never panics

  var bytes: List<u8> = [version]
  bytes.put_be16(u16(Int(settings.detail)))
  bytes.put_be16(u16(Int(settings.step)))
  bytes.put_be16(u16(drawing.strokes.size))
  for stroke in drawing.strokes {
    bytes.put_be16(u16(stroke.name.size))
    bytes.extend(stroke.name)
    for n in [stroke.depth, stroke.lean_across, stroke.lean_down] {
      bytes.put_be16(u16(n + offset))
    }

    flags = (if stroke.is_closed { closed_flag } else { 0 })
      + (if stroke.is_solid { solid_flag } else { 0 })
      + (if stroke.is_favored { favored_flag } else { 0 })
    bytes.put_be16(u16(flags))
    bytes.put_be16(u16(stroke.points.size))
    for point in stroke.points {
      bytes.put_be16(u16(point.x))
      bytes.put_be16(u16(point.y))
    }
  }

  codec.base64_url(bytes)
}

// Returns none if the text is damaged. The oldest links have no settings.
pub fn unpack(text: Str) -> (Drawing, Settings?)? {
  // Anyone can write a link.
  claim never panics

  var reader = Reader { bytes: try codec.from_base64(text), at: 1 }
  settings: Settings? = match try reader.bytes.first() {
    link.version => Settings(try reader.detail(), try reader.step())

    // A link from before there were steps has to give the plate that it always gave.
    link.version_without_step => Settings(try reader.detail(), :exact)
    link.version_without_detail => none
    else => return none
  }

  count = try reader.number()
  if count > max_strokes { return none }
  var strokes = List<Stroke>()
  for _ in 0..count { strokes.push(try reader.stroke()) }
  (Drawing { strokes }, settings)
}

type Reader { bytes: List<u8>, at: Int }

fn Reader.number(edit self) -> Int? {
  @at += 2
  Int(try @bytes.be16(@at - 2))
}

fn Reader.detail(edit self) -> Detail? { Detail.all.get(try @number()) }
fn Reader.step(edit self) -> DepthStep? { DepthStep.all.get(try @number()) }

fn Reader.name(edit self) -> Name? {
  size = try @number()
  if size > @bytes.size - @at { return none }
  @at += size
  Name.of(try @bytes[@at - size..@at].utf8())
}

fn Reader.outline(edit self) -> Outline? {
  var points = List<Point>()
  for _ in 0..(try @number()) {
    x = try @number()
    y = try @number()
    if x > plate_width or y > plate_height { return none }
    points.push(Point { x, y })
  }

  Outline.of(points)
}

fn Reader.stroke(edit self) -> Stroke? {
  name = try @name()
  depth = try StrokeDepth.of((try @number()) - offset)
  lean_across = try Lean.of((try @number()) - offset)
  lean_down = try Lean.of((try @number()) - offset)
  flags = try @number()
  Stroke {
    name,
    points: try @outline(),
    depth,
    lean_across,
    lean_down,
    is_closed: (flags & closed_flag) != 0,
    is_solid: (flags & solid_flag) != 0,
    is_favored: (flags & favored_flag) != 0,
  }
}
