// A slider, with its name and its value in words above it.
pub view Slider(
  label: Str,
  reading: Str,
  limit: Int,
  step: Int,
  setting: Int,
  on.slide: Int,
  on.settle,
) {
  // A browser sets a slider as soon as a finger lands, before it knows that the finger will scroll.
  // So if it then takes the touch for itself, the slider goes back, and stays there.
  var before_touch: Int? = none
  var is_scrolling = false

  fn begin_touch() {
    if @is_scrolling { end_touch() }
    if @before_touch is none { @before_touch = setting }
  }

  fn put_back() {
    before = @before_touch else return
    @is_scrolling = true
    on.slide(before)
  }

  fn end_touch() { (@before_touch, @is_scrolling) = (none, false) }

  <label class="slider">
    <span>{label}</span>
    <span class="reading">{reading}</span>
    <input
      type="range"
      aria-label={label}
      aria-valuetext={reading}
      min={-limit}
      max={limit}
      step={step}
      value={setting}
      on.pointerdown={if event.touch or event.pen { begin_touch() }}
      on.pointerup={end_touch()}
      on.pointercancel={put_back()}
      on.touchend={end_touch()}
      on.touchcancel={end_touch()}
      on.input={if @is_scrolling { put_back() } else { on.slide(value) }}
      on.change={on.settle()}
    />
  </label>
}
