// What the visitor makes of a frozen frame: what she traces, what she's asked, and her score.
import shading { Vec2 }
import ./breaks
import ./chamber { Chamber }
import ./examiner
import ./experiments { Evidence, Experiment, is_evidence }
import ./kinds { Kind }
import ./measurement { Measurement }
import ./photo { Spine }
import ./progress { Progress }
import ./quiz { Question }
import ./scorecard { Answer, Scorecard }
import ./tracing { Tracing }

// `frame` has the frozen trails, or none while the chamber runs. `pen` is the stroke that's under
// way. Quiz me `has_nothing_to_ask` from when it finds no question until she resumes or begins a
// stroke. `carried` has the experiments that were done before a reload.
pub type Study {
  pub readonly frame: List<Spine>? = none,
  pub readonly pen: Tracing? = none,
  pub readonly measured: Measurement? = none,
  pub readonly has_nothing_to_ask: Bool = false,
  pub readonly card: Scorecard,
  evidence: Evidence = Evidence(),
  pub readonly carried: List<Experiment>,
}
  // What's measured is always part of a trail in this frame, and never of an earlier one.
  claim if @measured is some(found) { @frame is some(spines) and found.is_from(spines) }
  // Quiz me's notice is gone once the chamber resumes.
  claim if @has_nothing_to_ask { @frame is not none }
  claim every pub method except [freeze, thaw] { identical(@frame, old @frame) }
  claim every pub method except [guess] { identical(@card, old @card) }
  claim every pub method { identical(@carried, old @carried) }
  // Whatever a finished trace shows is kept as evidence, and nothing else is.
  claim if @pen is none and @measured is some(found) {
    every experiment: Experiment {
      if is_evidence(found, found.trail.id, experiment) {
        @evidence.has(found.trail.id, experiment)
      }
    }
  }
  claim every pub method { @has_only_gathered(old self) }

pub fn Study.new(kept: Progress) -> Study {
  Study { card: Scorecard(kept.answers), carried: kept.done }
}

pub fn Study.progress(self) -> Progress {
  Progress { answers: @card.all(), done: @experiments_done() }
}

pub fn Study.is_frozen(self) -> Bool { @frame is not none }

pub fn Study.freeze(edit self, chamber: Chamber) {
  claim @frame is some(spines) and photo.are_all_that_shows(spines, chamber)

  @thaw()
  @frame = photo.spines_in(chamber)
}

pub fn Study.thaw(edit self) {
  (@frame, @pen, @measured, @has_nothing_to_ask) = (none, none, none, false)
}

pub fn Study.begin_trace(edit self, at: Vec2) {
  (@pen, @has_nothing_to_ask) = (Tracing(), false)
  @trace_to(at)
}

pub fn Study.trace_to(edit self, at: Vec2) {
  spines = @frame else return
  if edit @pen is some(stroke) {
    stroke.extend(at, spines)
    @measured = stroke.measure(spines)
  }
}

pub fn Study.end_trace(edit self) {
  @pen = none
  if @measured is some(found) { @evidence.note(found) }
}

// Traces a trail for the visitor. If no whole trail makes a new question, she keeps what she had
// traced.
pub fn Study.pick_trail(edit self) {
  claim @has_nothing_to_ask == (@is_frozen() and @question() is none)
  claim @has_picked(old self)
  claim if old @question() is not none { @question() is not none }

  @end_trace()
  spines = @frame else return
  if examiner.pick(spines, @card) is some(picked) {
    @evidence.note(picked)
    @measured = picked
  }

  @has_nothing_to_ask = @question() is none
}

// If the examiner has a trail to ask about, that's the question. If not, the ink stays as it was.
pub spec fn Study.has_picked(self, earlier: Study) -> Bool {
  if @frame is some(spines) and examiner.pick(spines, @card) is some(picked) {
    identical(@measured, some(picked)) and @question() is not none
  } else {
    identical(@measured, earlier.measured)
  }
}

pub fn Study.answer(self) -> Answer? { @card.answers.get((try @measured).trail.id) }

// The question that's being put to her. It waits until she has lifted the pen.
pub fn Study.question(self) -> Question? {
  claim (result is not none)
    == (@pen is none
      and @measured is some(found)
      and examiner.makes_question(found)
      and not @card.answers.has(found.trail.id))
  claim if result is some(asked) {
    @measured is some(found)
      and breaks.show_15_mm_in_one_piece(found.knots)
      and asked.reading == found.reading
      and asked.maker == found.trail.particle.kind
  }

  if @pen is not none or @answer() is not none { return none }
  examiner.question_about(try @measured)
}

pub fn Study.guess(edit self, kind: Kind) {
  claim @has_scored(kind, old self)

  found = @measured else return
  asked = @question() else return
  if not asked.choices().has(kind) { return }
  @card.record(found.trail.id, Answer { guess: kind, maker: asked.maker })
}

// A listed answer is scored, against what really made the traced trail, and earlier ones stand.
// Any other guess changes nothing.
pub spec fn Study.has_scored(self, guess: Kind, earlier: Study) -> Bool {
  if earlier.measured is some(found)
      and earlier.question() is some(asked)
      and asked.choices().has(guess) {
    @card.answers.get(found.trail.id) == Answer { guess, maker: found.trail.particle.kind }
      and @card.answers.size == earlier.card.answers.size + 1
      and identical(@card.carried, earlier.card.carried)
      and every id, answer in earlier.card.answers { @card.answers.get(id) == answer }
  } else {
    identical(self, earlier)
  }
}

pub fn Study.experiments_done(self) -> List<Experiment> {
  claim every experiment: Experiment { result.has(experiment) == @has_done(experiment) }

  done_here = @evidence.done(@card)
  Experiment.all.filter(experiment => @carried.has(experiment) or done_here.has(experiment))
}

pub spec fn Study.has_done(self, experiment: Experiment) -> Bool {
  @carried.has(experiment) or @evidence.completes(experiment, @card)
}

// No evidence has been lost, and any that's new is shown by the earlier trace or by this one.
pub spec fn Study.has_only_gathered(self, earlier: Study) -> Bool {
  every trail: u32 {
    every experiment: Experiment {
      if earlier.evidence.has(trail, experiment) {
        @evidence.has(trail, experiment)
      } else {
        not @evidence.has(trail, experiment)
          or earlier.shows(trail, experiment)
          or @shows(trail, experiment)
      }
    }
  }
}

spec fn Study.shows(self, trail: u32, experiment: Experiment) -> Bool {
  @measured is some(found) and is_evidence(found, trail, experiment)
}

// Whether the trace is of a trail that she has named rightly.
pub spec fn Study.is_on_named_trail(self) -> Bool {
  @measured is some(found)
    and @card.answers.get(found.trail.id) is some(given)
    and given.guess == given.maker
}
