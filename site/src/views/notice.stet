// What Quiz me says when it has nothing to ask.
import ../lab
import ./scrolling { Landmark }

// A screen reader only says what's new, so the notice is drawn afresh whenever this changes.
var edition = 0

pub fn say_again() { @edition += 1 }

pub view Notice() {
  <div class="status-line" role="status">
    if lab.has_nothing_to_ask {
      <p id={Landmark.notice.name} class="notice" key={@edition}>
        "No trail that's left in this frame makes a fair question as a whole. Trace part of one, or resume and catch some more."
      </p>
    }
  </div>
}
