// The page's state while the frame is frozen.
import shading { Vec2 }
import ./chamber { Chamber }
import ./examiner
import ./kinds { Kind }
import ./photo { Measurement, Spine }
import ./scorecard { Answer, Scorecard }
import ./tracing { Tracing }

// The trails in the frozen frame, or none while the chamber runs.
var frame: List<Spine>? = none

// The stroke that's under way.
pub var pen: Tracing? = none
pub var measured: Measurement? = none

pub var card = Scorecard()

pub live is_frozen = @frame is not none
pub live question = if @measured is some(found) { examiner.question_about(found) } else { none }
pub live answer = if @measured is some(found) { @card.answers.get(found.trail.id) } else { none }
pub live named = @card.named()

pub fn freeze(chamber: Chamber) { @frame = photo.spines_in(chamber) }

pub fn thaw() { (@frame, @pen, @measured) = (none, none, none) }

pub fn begin_trace(at: Vec2) {
  @pen = Tracing()
  trace_to(at)
}

pub fn trace_to(at: Vec2) {
  spines = @frame else return
  if edit @pen is some(stroke) {
    stroke.extend(at, spines)
    @measured = stroke.measure(spines)
  }
}

pub fn end_trace() { @pen = none }

// Traces a trail for the visitor. Returns false if none in the frame makes a new question.
pub fn pick_trail() -> Bool {
  spines = @frame else return false
  @measured = examiner.pick(spines, @card)
  @measured is not none
}

pub fn guess(kind: Kind) {
  found = @measured else return
  asked = @question else return
  @card.record(found.trail.id, Answer { guess: kind, maker: asked.maker })
}
