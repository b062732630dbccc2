// The running chamber, and all that the visitor can do to it.
import shading { Vec2 }
import widgets/toasts
import ./bench { Hold, Tool }
import ./chamber { Chamber }
import ./dial
import ./gas
import ./kinds { Kind }
import ./reading { Field }
import ./study { Study }

// What the pointer has hold of.
type Grip = knob | piece(Tool, Hold) | pen | glass(Vec2)

pub var chamber = Chamber.opening(Random.below(1_000_000_000))

// This is counted four times a second, since figures that change on every frame can't be read.
pub var tally = @chamber.mist.alcohol.tally()

pub live field = @chamber.field

var study = Study()

pub live is_frozen = @study.is_frozen()
pub live pen = @study.pen
pub live measured = @study.measured
pub live question = @study.question()
pub live answer = @study.answer()
pub live card = @study.card
pub live named = @card.named()

var grip: Grip? = none

// Whether the pointer is over something that it could take hold of.
pub var can_grab = false

pub fn tick() {
  if @is_frozen { return }
  @chamber.tick()
  if @grip is some(:glass(at)) { @chamber.chill(at) }
  if @chamber.mist.now % 15 == 0 { @tally = @chamber.mist.alcohol.tally() }
}

// A frozen frame is a photograph, so changing the apparatus sets the chamber running again.
pub fn set_field(wanted: Field) {
  @study.thaw()
  @chamber.field = wanted
}

pub fn toggle_freeze() {
  release()
  if @is_frozen { @study.thaw() } else { @study.freeze(@chamber) }
}

pub fn quiz_me() {
  if not @is_frozen { toggle_freeze() }
  if not @study.pick_trail() {
    toasts.show(
      "No trail that's left in this frame makes a fair question. Resume, and catch some more."
    )
  }
}

pub fn guess(kind: Kind) { @study.guess(kind) }

// The wait keeps one shower from burying the last.
pub action call_shower() {
  skip if running

  @study.thaw()
  @chamber.call_shower()
  await sleep(3s)
}

// ## The pointer

fn grip_at(at: Vec2) -> Grip? {
  if @is_frozen and at.y < gas.height + 10 { return :pen }
  if dial.is_under(at) { return :knob }
  if @chamber.bench.grab(at) is some((tool, hold)) { return :piece(tool, hold) }
  if gas.contains(at) { :glass(at) } else { none }
}

pub fn press(at: Vec2) {
  release()
  @grip = grip_at(at)
  match @grip {
    none => return
    some(:knob) => set_field(dial.field_toward(at))
    some(:piece(_, _)) => @study.thaw()
    some(:pen) => @study.begin_trace(at)
    some(:glass(_)) => @chamber.chill(at)
  }
}

pub fn move(to: Vec2) {
  match @grip {
    none => @can_grab = grip_at(to) is some(:knob | :piece(_, _))
    some(:knob) => set_field(dial.drag(@field, to))
    some(:piece(tool, hold)) => @chamber.bench.drag(tool, hold, to)
    some(:pen) => @study.trace_to(to)
    some(:glass(_)) => @grip = :glass(to)
  }
}

pub fn release() {
  @grip = none
  @chamber.bench.tidy()
  @study.end_trace()
}
