// A slider, with its name and its value in words above it.
pub view Slider(
  label: Str,
  reading: Str,
  limit: Int,
  step: Int,
  setting: Int,
  on.slide: Int,
  on.settle,
) {
  <label class="slider">
    <span>{label}</span>
    <span class="reading">{reading}</span>
    <input
      type="range"
      aria-label={label}
      aria-valuetext={reading}
      min={-limit}
      max={limit}
      step={step}
      value={setting}
      on.input={on.slide(value)}
      on.change={on.settle()}
    />
  </label>
}
