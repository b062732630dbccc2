// Keeps her progress in the tab's own storage.
import storage
import widgets/toasts
import ./progress { Progress }

// `kept` is what the tab has, for a page to open with.
//
// Back can bring out a page that the browser had put away, after she has earned more on a later one
// in the same tab. `on.outdated` then has to open it afresh, or its next save would wipe that out.
pub helper saved_progress(on.outdated) {
  live slot = storage.slot(
    "progress",
    progress.nothing,
    area: :tab,
    shows_notice: false,
    on.outside_change: catch_up(),
  )

  pub live kept = @slot.value
  var has_warned = false

  fn catch_up() {
    if @slot.found is not none { on.outdated() }
  }

  pub fn keep(earned: Progress) {
    if earned != @slot.value { @slot.set(earned) }
    if @slot.has_failed and not @has_warned {
      @has_warned = true
      toasts.show("This browser won't save your progress, so a reload may lose it.", kind: :warning)
    }
  }

  // The slot also looks by itself when Back brings the page out, but no test can make that happen.
  task look_on_return {
    loop {
      await Window.wait_for(["visibilitychange"])
      @slot.read_again()
    }
  }
}
