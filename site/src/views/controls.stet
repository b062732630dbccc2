// The buttons and the slider.
import ../lab

pub view Controls() {
  <label class="magnet">
    "Magnet"
    <input
      type="range"
      min="-100"
      max="100"
      step="5"
      value={lab.field}
      on.input={lab.set_field(value)}
    />
  </label>
}
