// Where the candle is. It sways by itself until someone puts it somewhere.
import math { tau }

import ./light { Notch }

const sway_degrees = 30.0
const sway_seconds = 8.0

// The candle closes most of the gap to where it should be in this time.
const easing_seconds = 0.09

pub var bearing = 0.0
pub var is_swaying = not Window.matches_media("(prefers-reduced-motion: reduce)")

pub var has_been_moved = false

// Where the candle is heading.
var target = 0.0
var sway_phase = 0.0

// The candle waits while someone draws, so that the figure doesn't slide from under the pen.
var is_held = false

pub live notch: Notch = @target.round().to_int_clamped(-light.max_bearing, light.max_bearing)

pub fn move_to(degrees: F64) {
  @has_been_moved = true
  @is_swaying = false
  @is_held = false
  @target = degrees.clamp(F64(-light.max_bearing), F64(light.max_bearing))
}

pub fn stop() { move_to(F64(@notch)) }

pub fn toggle_sway() {
  if @is_swaying { return stop() }

  // The sway takes up from where the candle is.
  @sway_phase = (@target / sway_degrees).clamp(-1.0, 1.0).asin()
  @is_swaying = true
}

pub fn hold() {
  release.stop()
  @is_held = true
}

// The pause leaves time to begin the next stroke.
pub action release() {
  restart if running

  await sleep(1200ms)
  @is_held = false
}

task drift {
  run while not @is_held and (@is_swaying or @bearing != @target)

  var last_frame = await Window.next_frame()
  loop {
    now = await Window.next_frame()

    // A hidden tab gets no frames, so a long gap counts as a short one.
    advance(min(now - last_frame, 250.0) / 1000.0)
    last_frame = now
  }
}

fn advance(seconds: F64) {
  if @is_swaying {
    @sway_phase += seconds * tau / sway_seconds
    @target = sway_degrees * @sway_phase.sin()
  }

  gap = (@target - @bearing) * (-seconds / easing_seconds).exp()
  @bearing = if gap.abs() < 0.02 { @target } else { @target - gap }
}
