// The chamber, and all that the visitor can do to it. The page can only change it through these
// methods, so the claims here hold whatever its handlers do.
import shading { Vec2 }
import ./bench { Hold, Tool }
import ./chamber { Chamber }
import ./dial
import ./experiments { Experiment }
import ./gas
import ./kinds { Kind }
import ./photo
import ./progress { Progress }
import ./reading { Field }
import ./study { Study }

type Grip = knob | piece(Tool, Hold) | pen | glass(Vec2)

// The one pointer that has hold of something, by its id, and what that is.
data Hand { pointer: Int, grip: Grip }

pub type Visit {
  pub readonly chamber: Chamber,
  pub readonly study: Study = Study(progress.nothing),
  hand: Hand? = none,
}
  // The frame that she measures is the chamber that she sees, and she can hold only the pen over
  // it.
  claim if @study.frame is some(spines) { photo.are_all_that_shows(spines, @chamber) }
  claim if @study.is_frozen() { @hand?.grip is none | some(:pen) }
  // A frozen frame doesn't change.
  claim every pub method {
    if old @study.is_frozen() and @study.is_frozen() {
      identical(@chamber, old @chamber) and identical(@study.frame, old @study.frame)
    }
  }
  claim every pub method except [toggle_freeze, set_field, call_shower, press] {
    if old @study.is_frozen() { @study.is_frozen() }
  }
  // A pointer can only take hold by pressing.
  claim every pub method except [press] { @hand is none or @hand?.pointer == (old @hand)?.pointer }
  // Only a guess changes the score.
  claim every pub method except [guess] { identical(@study.card, old @study.card) }
  claim every pub method { @study.has_only_gathered(old @study) }
  // An experiment stays done.
  claim every pub method {
    every experiment: Experiment {
      if (old @study).has_done(experiment) { @study.has_done(experiment) }
    }
  }
  // No tick appears over a trail that she hasn't named rightly, so none gives an answer away.
  claim every pub method {
    every experiment: Experiment {
      if @study.has_done(experiment) and not (old @study).has_done(experiment) {
        (old @study).is_on_named_trail() or @study.is_on_named_trail()
      }
    }
  }

pub fn Visit.new(seed: Int, kept: Progress = progress.nothing) -> Visit {
  // She has just what was kept, and no trail of the new chamber counts as answered.
  claim result.study.card.all() == kept.answers and result.study.card.answers.is_empty()
  claim every experiment: Experiment {
    result.study.has_done(experiment) == kept.done.has(experiment)
  }

  Visit { chamber: Chamber.opening(seed), study: Study(kept) }
}

pub proof fn reload_changes_no_progress(was: Study, seed: Int) {
  claim if was.progress() returns kept and Visit(seed, kept: kept) returns now {
    now.study.card.right_count() == was.card.right_count()
      and now.study.card.total() == was.card.total()
      and (every kind: Kind {
        now.study.card.named().has(kind) == was.card.named().has(kind)
      })
      and every experiment: Experiment {
        now.study.has_done(experiment) == was.has_done(experiment)
      }
  }
}

pub fn Visit.tick(edit self) {
  if @study.is_frozen() { return }
  @chamber.tick()
  if @hand?.grip is some(:glass(at)) { @chamber.chill(at) }
}

// A frozen frame is a photograph, so changing the apparatus sets the chamber running again.
pub fn Visit.set_field(edit self, wanted: Field) {
  @study.thaw()
  @chamber.field = wanted
}

pub fn Visit.call_shower(edit self) {
  @study.thaw()
  @chamber.call_shower()
}

pub fn Visit.toggle_freeze(edit self) {
  claim @study.is_frozen() != old @study.is_frozen()

  @let_go()
  if @study.is_frozen() { @study.thaw() } else { @study.freeze(@chamber) }
}

pub fn Visit.quiz_me(edit self) {
  // She's left with a question, or else with the notice that there's none.
  claim @study.has_nothing_to_ask == (@study.question() is none)

  // Asking for a question never costs her the one that she had.
  claim if old @study.question() is not none { @study.question() is not none }
  claim @study.is_frozen() and @study.has_picked(old @study)

  if not @study.is_frozen() { @toggle_freeze() }

  // Without this step, the proof that her ink stays takes a long search.
  prove identical(@study.measured, old @study.measured)
  @study.pick_trail()
}

pub fn Visit.guess(edit self, kind: Kind) {
  claim @study.has_scored(kind, old @study)

  @study.guess(kind)
}

// ## The pointer

// A stroke may begin in the pool, since it can find a trail that runs down to there from 7 mm away.
// This stops short of the bench, whose top plate can be taken from about 19 mm under the gas.
const pen_floor = gas.height + 10

fn Visit.grip_at(self, at: Vec2) -> Grip? {
  if @study.is_frozen() and at.y < pen_floor { return :pen }
  if dial.is_under(at) { return :knob }
  if @chamber.bench.grab(at) is some((tool, hold)) { return :piece(tool, hold) }
  if gas.contains(at) { :glass(at) } else { none }
}

pub fn Visit.is_holding(self) -> Bool { @hand is not none }

// Setting the magnet some other way would end her trace, or fight her for the knob.
pub fn Visit.needs_magnet_left_alone(self) -> Bool { @hand?.grip is some(:pen | :knob) }

pub fn Visit.can_grab_at(self, at: Vec2) -> Bool { @grip_at(at) is some(:knob | :piece(_, _)) }

pub fn Visit.press(edit self, pointer: Int, at: Vec2) {
  claim if old @study.is_frozen() and gas.contains(at) { @study.is_frozen() }

  // While one pointer has hold of something, another's press does nothing. Any other press counts.
  claim if old @hand is some(earlier) and earlier.pointer != pointer {
    identical(self, old self)
  } else {
    @hand?.pointer == pointer or (@hand is none and not gas.contains(at))
  }

  if @hand is some(hand) and hand.pointer != pointer { return }
  @let_go()
  grip = @grip_at(at) else return
  match grip {
    :knob => @set_field(dial.field_toward(at))
    :piece(_, _) => @study.thaw()
    :pen => @study.begin_trace(at)
    :glass(_) => @chamber.chill(at)
  }

  @hand = Hand { pointer, grip }
}

pub fn Visit.move(edit self, pointer: Int, to: Vec2) {
  claim (old @hand)?.pointer == pointer or identical(self, old self)

  hand = @hand else return
  if hand.pointer != pointer { return }
  match hand.grip {
    :knob => @set_field(dial.drag(@chamber.field, to))
    :piece(tool, hold) => @chamber.bench.drag(tool, hold, to)
    :pen => @study.trace_to(to)
    :glass(_) => @hand = Hand { pointer, grip: :glass(to) }
  }
}

pub fn Visit.release(edit self, pointer: Int) {
  claim if (old @hand)?.pointer == pointer { @hand is none } else { identical(self, old self) }

  if @hand?.pointer == pointer { @let_go() }
}

// A frozen frame's bench was tidied as it was frozen.
fn Visit.let_go(edit self) {
  @hand = none
  if not @study.is_frozen() { @chamber.bench.tidy() }
  @study.end_trace()
}
