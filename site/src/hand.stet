// The tool that's in hand, and the gesture that it's making on the plate.
import widgets/toasts

import ./candle
import ./drawing { Stroke, StrokeDepth, max_strokes }
import ./geometry { Point, Vector, plate_width }
import ./light { max_bearing }
import ./shapes { Outcome, Shape }
import ./sight
import ./studio

// A pointer that moves less than this has clicked, and not dragged.
const click_slack = 6.0

pub table Tool | title: Str | key: Str | shape: Shape? | hint: Str {
  pen          | "Pen"      | "p"      | :curve        | "Draw on the plate. End where you began to close a loop."
  line         | "Line"     | "l"      | :line         | "Drag from one end of a line to the other."
  box          | "Box"      | "b"      | :box          | "Drag from one corner of a box to the other."
  ring         | "Ring"     | "r"      | :ring         | "Drag across the plate to make a ring."
  star         | "Star"     | "s"      | :star         | "Drag across the plate to make a star."
  move         | "Move"     | "m"      | none          | "Click a stroke to choose it, and drag to move it."
  erase        | "Erase"    | "e"      | none          | "Click a stroke to remove it."
  light        | "Light"    | "c"      | none          | "Drag anywhere on the plate to move the candle."
}

type Gesture = tracing(shape: Shape, trail: List<Point>) | moving(from: Vector) | lighting

pub var tool = Tool.pen

// What the next stroke will be like.
pub var depth: StrokeDepth = 150
pub var draws_solid = false

var gesture: Gesture? = none

// Only the pointer that began a gesture can go on with it, so a resting palm does nothing.
var pointer = 0

live traced: Outcome? = match @gesture {
  some(:tracing(shape, trail)) => shape.trace(trail)
  else => none
}

// The stroke that would be added if the pointer were lifted now.
pub live draft: Stroke? = match @traced {
  some(:made(stroke)) => with_settings(stroke)
  else => none
}

fn with_settings(take stroke: Stroke) -> Stroke {
  Stroke { ..stroke, depth: @depth, is_solid: @draws_solid and stroke.is_loop() }
}

pub fn choose(chosen: Tool) {
  cancel()
  @tool = chosen
}

pub fn set_depth(tenths: StrokeDepth) { @depth = tenths }
pub fn set_solid(is_solid: Bool) { @draws_solid = is_solid }

pub fn press(event: PointerEvent) {
  if event.button != 0 or (@gesture is not none and event.id != @pointer) { return }
  @pointer = event.id
  if @tool.shape is some(shape) {
    candle.hold()
    @gesture = :tracing(shape, [])
  } else if @tool == :light {
    @gesture = :lighting
  } else {
    pick(place_of(event))
  }

  drag(event)
}

fn pick(place: Vector) {
  studio.select(sight.stroke_at(studio.artwork, place, candle.bearing))
  if @tool == :erase {
    studio.delete_selected()
  } else if studio.selected is not none {
    candle.hold()
    @gesture = :moving(place)
  }
}

fn place_of(event: PointerEvent) -> Vector {
  Vector { x: event.x, y: event.y } * (F64(plate_width) / event.width)
}

fn move_by(offset: Vector) {
  if offset.length() < click_slack { return studio.abandon() }
  (right, down) = (offset.x.round().to_int_clamped(), offset.y.round().to_int_clamped())
  studio.try_out(it => it.shift(right, down))
}

pub fn drag(event: PointerEvent) {
  if event.id != @pointer { return }
  place = place_of(event)
  point = sight.point_behind(place, @depth, candle.bearing)
  match edit @gesture {
    some(:tracing(_, trail)) => trail.push(point)
    some(:moving(from)) => move_by(place - from)
    some(:lighting) => candle.move_to((2.0 * event.x / event.width - 1.0) * F64(max_bearing))
    none => {}
  }

  if @traced is some(:full) { end_full_stroke(event) }
}

// The last move didn't fit, so the stroke ends just before it.
fn end_full_stroke(event: PointerEvent) {
  if edit @gesture is some(:tracing(_, trail)) { _ = trail.pop() }
  lift(event)
  toasts.show("That stroke is full. Lift the pen, and start another.", kind: :warning)
}

pub fn lift(event: PointerEvent) {
  if event.id != @pointer { return }
  if @draft is some(stroke) and not studio.add(stroke) {
    toasts.show("The plate holds {max_strokes} strokes. Delete one to make room.", kind: :warning)
  }

  studio.settle()
  cancel()
}

// If the plate scrolled from under the pointer, that would count as a drag.
pub fn turn_wheel(event: PointerEvent) {
  if @gesture is not none { event.prevent_default() }
}

pub fn interrupt(event: PointerEvent) {
  if event.id == @pointer { cancel() }
}

// Ends the gesture, and drops whatever it hasn't finished.
pub fn cancel() {
  if @gesture.take() is none { return }
  studio.abandon()
  candle.release()
}
