import ./salon

// A slider for a part of the style. `reading` is its value in words. A drag that comes back to
// where it began has no change event, so letting go ends the gesture too.
pub view Slider(label: Str, reading: Str, number: Int, least: Int, most: Int, on.slide: Int) {
  <label class="slider">
    <span>{label}</span>
    <output aria-hidden="true">{reading}</output>
    <input
      type="range"
      aria-label={label}
      aria-valuetext={reading}
      min={least}
      max={most}
      value={number}
      on.input={on.slide(value.clamp(least, most))}
      on.change={salon.settle()}
      on.pointerup={salon.settle()}
    />
  </label>
}
