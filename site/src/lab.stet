// The page's state. Its rules are in visit.stet, and saving.stet keeps what outlasts a reload.
import shading { Vec2 }
import ./experiments { Experiment }
import ./kinds { Kind }
import ./reading { Field }
import ./saving
import ./visit { Visit }

live saved = saving.saved_progress(on.outdated: @visit = first_visit())

pub var visit = first_visit()

// This is counted four times a second, since figures that change on every frame can't be read.
pub var tally = @visit.chamber.mist.alcohol.tally()

// Whether the pointer is over something that it could take hold of.
pub var can_grab = false

pub live field = @visit.chamber.field
pub live is_frozen = @visit.study.is_frozen()
pub live needs_magnet_left_alone = @visit.needs_magnet_left_alone()
pub live pen = @visit.study.pen
pub live measured = @visit.study.measured
pub live question = @visit.study.question()
pub live answer = @visit.study.answer()
pub live has_nothing_to_ask = @visit.study.has_nothing_to_ask
pub live card = @visit.study.card
pub live named = @card.named()
pub live done = @visit.study.experiments_done()
pub live done_before_reload = @visit.study.carried
pub live are_all_done = @done.size == Experiment.all.size

// A claim in app.stet lets only this make a Visit. Calling it again would wipe whatever the
// browser wouldn't save.
fn first_visit() -> Visit { Visit(Random.below(1_000_000_000), kept: @saved.kept) }

task save {
  restart on @card, @done

  @saved.keep(@visit.study.progress())
}

pub fn tick() {
  if @is_frozen { return }
  @visit.tick()
  if @visit.chamber.mist.now % 15 == 0 { @tally = @visit.chamber.mist.alcohol.tally() }
}

pub fn set_field(wanted: Field) { @visit.set_field(wanted) }

pub fn toggle_freeze() { @visit.toggle_freeze() }

pub fn quiz_me() { @visit.quiz_me() }

pub fn guess(kind: Kind) { @visit.guess(kind) }

// The wait keeps one shower from burying the last.
pub action call_shower() {
  skip if running

  @visit.call_shower()
  await sleep(3s)
}

pub fn press(pointer: Int, at: Vec2) { @visit.press(pointer, at) }

pub fn move(pointer: Int, to: Vec2) {
  if @visit.is_holding() { @visit.move(pointer, to) } else { @can_grab = @visit.can_grab_at(to) }
}

pub fn release(pointer: Int) { @visit.release(pointer) }
