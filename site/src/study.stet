// The page's state while the frame is frozen.
import shading { Vec2 }
import ./chamber { Chamber }
import ./photo { Measurement, Spine }
import ./tracing { Tracing }

// The trails in the frozen frame, or none while the chamber runs.
var frame: List<Spine>? = none

// The stroke that's under way.
pub var pen: Tracing? = none
pub var measured: Measurement? = none

pub live is_frozen = @frame is not none

pub fn freeze(chamber: Chamber) { @frame = photo.spines_in(chamber) }

pub fn thaw() { (@frame, @pen, @measured) = (none, none, none) }

pub fn begin_trace(at: Vec2) {
  @pen = Tracing()
  trace_to(at)
}

pub fn trace_to(at: Vec2) {
  spines = @frame else return
  if edit @pen is some(stroke) {
    stroke.extend(at, spines)
    @measured = stroke.measure(spines)
  }
}

pub fn end_trace() { @pen = none }
