// The buttons and the slider.
import icons { Icon }
import ../lab
import ../study

pub view Controls() {
  <div class="buttons">
    <button class="primary" on.click={lab.toggle_freeze()}>
      if study.is_frozen {
        <Icon name={icons.play}/>"Resume"
      } else {
        <Icon name={icons.snowflake}/>"Freeze"
      }
    </button>
    <button on.click={lab.quiz_me()}><Icon name={icons.search}/>"Quiz me"</button>
    <button disabled={lab.call_shower.running} on.click={lab.call_shower()}>
      <Icon name={icons.sparkles}/>"Shower"
    </button>
  </div>
  <label class="magnet">
    "Magnet"
    <input
      type="range"
      min="-100"
      max="100"
      step="5"
      value={lab.field}
      on.input={lab.set_field(value)}
    />
  </label>
}
