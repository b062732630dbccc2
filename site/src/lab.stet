// The page's state. Its rules are in visit.stet.
import shading { Vec2 }
import storage
import widgets/toasts
import ./experiments { Experiment }
import ./kinds { Kind }
import ./progress
import ./reading { Field }
import ./visit { Visit }

live saved = storage.slot(
  "progress",
  progress.nothing,
  area: :tab,
  shows_notice: false,
  on.outside_change: catch_up(),
)

pub var visit = first_visit()

// A claim in app.stet lets only this make a Visit. Calling it again would wipe whatever the
// browser wouldn't save.
fn first_visit() -> Visit { Visit(Random.below(1_000_000_000), kept: @saved.value) }

// This is counted four times a second, since figures that change on every frame can't be read.
pub var tally = @visit.chamber.mist.alcohol.tally()

// Whether the pointer is over something that it could take hold of.
pub var can_grab = false

pub live field = @visit.chamber.field
pub live is_frozen = @visit.study.is_frozen()
pub live needs_magnet_left_alone = @visit.needs_magnet_left_alone()
pub live pen = @visit.study.pen
pub live measured = @visit.study.measured
pub live question = @visit.study.question()
pub live answer = @visit.study.answer()
pub live has_nothing_to_ask = @visit.study.has_nothing_to_ask
pub live card = @visit.study.card
pub live named = @card.named()
pub live done = @visit.study.experiments_done()
pub live done_before_reload = @visit.study.carried
pub live are_all_done = @done.size == Experiment.all.size

var has_warned = false

task save {
  restart on @card, @done

  earned = @visit.study.progress()
  if earned != @saved.value { @saved.set(earned) }
  if @saved.has_failed and not @has_warned {
    @has_warned = true
    toasts.show("This browser won't save your progress, so a reload may lose it.", kind: :warning)
  }
}

// Back can bring out a page that the browser had put away, after she has earned more on a later one
// in the same tab. It then opens as a reload would, or its next save would wipe that out.
fn catch_up() {
  if @saved.found is none { return }
  @visit = first_visit()
}

// The slot also looks by itself when Back brings the page out, but no test can make that happen.
task look_on_return {
  loop {
    await Window.wait_for(["visibilitychange"])
    @saved.read_again()
  }
}

pub fn tick() {
  if @is_frozen { return }
  @visit.tick()
  if @visit.chamber.mist.now % 15 == 0 { @tally = @visit.chamber.mist.alcohol.tally() }
}

pub fn set_field(wanted: Field) { @visit.set_field(wanted) }

pub fn toggle_freeze() { @visit.toggle_freeze() }

pub fn quiz_me() { @visit.quiz_me() }

pub fn guess(kind: Kind) { @visit.guess(kind) }

// The wait keeps one shower from burying the last.
pub action call_shower() {
  skip if running

  @visit.call_shower()
  await sleep(3s)
}

pub fn press(pointer: Int, at: Vec2) { @visit.press(pointer, at) }

pub fn move(pointer: Int, to: Vec2) {
  if @visit.is_holding() { @visit.move(pointer, to) } else { @can_grab = @visit.can_grab_at(to) }
}

pub fn release(pointer: Int) { @visit.release(pointer) }
