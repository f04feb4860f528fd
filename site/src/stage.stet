// The plate, and the candle above it.
import browser

import ./candle
import ./light { max_bearing }
import ./overlay { Overlay }
import ./paint
import ./studio
import ./wording

// More pixels than this would cost speed, and show nothing new.
const max_pixels = 2000

// The rail runs this percentage of the stage's width to either side, as it does in stage.css.
const rail_reach = 42.5

// How many of the screen's pixels there are across the plate.
var pixels = 0

pub view Stage() {
  <main>
    <div class="room">
      <div class="stage">
        <Candle/>
        <div class="plate" on.mount={measure(element)}>
          <canvas id="metal" aria-hidden="true"></canvas>
          <canvas id="scratches" aria-hidden="true"></canvas>
          <canvas id="glints" aria-hidden="true"></canvas>
          <Overlay/>
        </div>
      </div>
    </div>
    <p class="tally">{wording.tally(studio.etched)}</p>
  </main>
}

// The candle is the thumb of a slider, so it can be moved by a pointer, a finger or the keys.
view Candle() {
  <div class="rail">
    <input
      type="range"
      aria-label="Candle"
      aria-valuetext={wording.bearing(candle.notch)}
      min={-max_bearing}
      max={max_bearing}
      value={candle.notch}
      on.focus={candle.stop()}
      on.pointerdown={candle.stop()}
      on.input={candle.move_to(F64(value))}
    />
    if not candle.has_been_moved { <p>"Drag the candle"</p> }
    <div
      class="candle"
      style.left="{50.0 + rail_reach * candle.bearing / F64(max_bearing)}%"
      aria-hidden="true"
    >
      <div class="flame"></div>
      <div class="wax"></div>
    </div>
  </div>
}

fn measure(element: HTMLElement) {
  ResizeObserver(_ => {
    wanted = F64(element.client_width) * window.device_pixel_ratio
    @pixels = wanted.round().to_int_clamped(0, max_pixels)
  }).observe(element)
}

task paint_scratches {
  run while @pixels > 0
  restart on @pixels, studio.etched

  pen = paint.fresh_pen(document.element("canvas#scratches"), @pixels) else return
  paint.grain(pen)
  paint.scratches(pen, studio.etched)
}

task paint_metal {
  run while @pixels > 0
  restart on candle.bearing

  // The metal has no fine detail, so a few pixels are enough.
  pen = paint.fresh_pen(document.element("canvas#metal"), 400) else return
  paint.metal(pen, candle.bearing)
}

var halo: OffscreenCanvas? = none

task paint_glints {
  run while @pixels > 0
  restart on @pixels, studio.etched, candle.bearing

  glow = @halo else paint.halo()
  @halo = glow
  pen = paint.fresh_pen(document.element("canvas#glints"), @pixels) else return
  paint.glints(pen, studio.etched, candle.bearing, glow)
}
