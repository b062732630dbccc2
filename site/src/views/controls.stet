// The buttons and the slider, and the keys that stand for them.
import icons { Icon }
import widgets/shortcuts { Command, Listener }
import ../lab
import ./notice
import ./scrolling

type Action = freeze | quiz | shower

const commands: List<Command<Action>> = [
  Command { id: :freeze, label: "Freeze or resume", keys: "f" },
  Command { id: :quiz, label: "Quiz me", keys: "q" },
  Command { id: :shower, label: "Shower", keys: "s" },
]

var listener = Listener()

fn quiz_me() {
  lab.quiz_me()
  notice.say_again()
  scrolling.show_notebook()
}

pub fn press_key(event: KeyEvent) {
  if event.repeat { return }
  chosen = @listener.press(event, commands) else return
  match chosen {
    :freeze => lab.toggle_freeze()
    :quiz => quiz_me()
    :shower => lab.call_shower()
  }
}

pub view Controls() {
  <div class="buttons">
    <button
      class="primary"
      data-tip="Hold the trails still, or let them go"
      data-tip-keys="F"
      on.click={lab.toggle_freeze()}
    >
      <Icon name={if lab.is_frozen { icons.play } else { icons.snowflake }}/>
      if lab.is_frozen { "Resume" } else { "Freeze" }
    </button>
    <button data-tip="Have a trail traced for you" data-tip-keys="Q" on.click={quiz_me()}>
      <Icon name={icons.search}/>
      "Quiz me"
    </button>
    <button
      data-tip="Call down a burst of cosmic rays"
      data-tip-keys="S"
      disabled={lab.call_shower.running}
      on.click={lab.call_shower()}
    >
      <Icon name={icons.sparkles}/>
      "Shower"
    </button>
  </div>
  <label class="magnet" class.untouchable={lab.needs_magnet_left_alone}>
    "Magnet"
    <input
      type="range"
      min="-100"
      max="100"
      step="5"
      value={lab.field}
      on.input={lab.set_field(value)}
    />
  </label>
}
