import random
import test_tabs { BrowserTab, css, open_tab, wait }
import ../helpers/visitor { is_in_view, open_chamber, point_at, right_answer }

with test_tabs

const line = "Try the four experiments."

fn top_of(tab: BrowserTab, selector: Str) -> F64 { tab.bounding_box(css(selector)).y }

// A browser scrolls by whole pixels, as when it keeps its place under a notebook that has grown.
fn is_still_at(tab: BrowserTab, selector: Str, top: F64) -> Bool {
  (top_of(tab, selector) - top).abs() < 1
}

test "after the line about the experiments, Quiz me shows the figures, the answers and the picture" {
  set_time_limit(3m)
  (width, height) = each((1354, 786), (390, 800))
  tab = open_tab("/")
  tab.resize(width, height)
  tab.click(line)
  for _ in 0..2 {
    tab.press("q")
    expect tab.count(css(".figures dt")) == 3 and tab.count(css(".choices button")) >= 2
    expect is_in_view(tab, css(".figures, .choices button, canvas"), height)
    tab.click(right_answer(tab).title)
  }
}

test "a trace by hand scrolls nothing until the pen is lifted, and then shows its question" {
  set_time_limit(3m)
  tab = open_chamber()
  tab.click(line)
  tab.press("f")
  before = top_of(tab, ".experiments")
  point_at(tab, 131, 3)
  tab.pointer_down()
  for (x, y) in [(140.0, 33.0), (155.0, 82.0), (186.0, 176.0)] {
    point_at(tab, x, y)
    wait(100ms)
    expect is_still_at(tab, ".experiments", before) and top_of(tab, "canvas") == 0
  }

  tab.pointer_up()
  expect right_answer(tab) == :muon and is_in_view(tab, css(".figures, .choices button"), 524)
}

// ## Any window, scrolled anywhere

pub const windows = [(1354, 786), (1026, 524), (640, 360), (1024, 1366), (390, 800), (320, 568)]

// Where the page is scrolled to, and so where the top of the panel is.
fn panel_top(tab: BrowserTab) -> F64 { top_of(tab, "h1") }

// She has just been asked, or has lifted the pen, with the panel's top at `was_at`.
fn expect_figures_in_view(tab: BrowserTab, height: Int, was_at: F64) {
  (picture, quiz) = (tab.bounding_box(css("canvas")), tab.bounding_box(css(".quiz")))
  (is_beside, bottom) = (quiz.x > picture.width, quiz.y + quiz.height)
  has_room = is_beside or bottom - picture.y <= F64(height)
  expect is_in_view(tab, css(".figures, .quiz"), height)
  expect is_in_view(tab, css("canvas"), height) or not has_room

  moved = panel_top(tab) - was_at
  top = if has_room and not is_beside { picture.y } else { top_of(tab, ".figures") }
  was_in_view = top - moved >= 0 and bottom - moved <= F64(height)
  expect moved == 0 or not was_in_view
}

// Draws a stroke up the opening's muon as far as `depth`, and leaves the pen down.
pub fn expect_still_stroke(tab: BrowserTab, depth: F64) {
  var canvas_top = 0.0, heading_top = 0.0, last_top = 0.0
  for step, y in [176.0, (176.0 + depth) / 2.0, depth] {
    point_at(tab, 130.0 + y * 0.31, y)
    if step == 0 {
      (canvas_top, heading_top) = (top_of(tab, "canvas"), panel_top(tab))
      last_top = top_of(tab, ".experiments")
      tab.pointer_down()
    }

    // What she can see stays put, whether that's above the notebook or below it.
    expect top_of(tab, "canvas") == canvas_top
    expect panel_top(tab) == heading_top
      or (top_of(tab, ".notebook") < 0 and is_still_at(tab, ".experiments", last_top))
  }
}

test "in any window, however it's scrolled, figures come into view and nothing scrolls needlessly" {
  set_time_limit(5m)
  (width, height) = each(windows)
  tab = open_tab("/")
  tab.resize(width, height)
  tab.press("f")

  var rng = random.new(width), shown = 0
  for _ in 0..24 {
    tab.scroll_by(css(".notebook"), 0, [-2000.0, -30.0, 30.0, 150.0, 2000.0][rng.below(5)])
    is_by_hand = rng.chance(0.5)
    if is_by_hand { expect_still_stroke(tab, [3.0, 165.0][rng.below(2)]) }
    was_at = panel_top(tab)
    if is_by_hand { tab.pointer_up() } else { tab.press("q") }

    choices = tab.texts(css(".choices button"))
    if is_by_hand or not choices.is_empty() {
      expect_figures_in_view(tab, height, was_at)
      shown += 1
    }

    if not choices.is_empty() and rng.chance(0.3) { tab.click(choices[rng.below(choices.size)]) }
  }

  expect shown >= 12
}

test "a phone that only just has room for the picture shows all of it" {
  set_time_limit(3m)
  tab = open_tab("/")
  tab.resize(390, 700)

  // This question is left open, so each press asks it again.
  tab.press("q")
  quiz = tab.bounding_box(css(".quiz"))
  needed = (quiz.y + quiz.height - top_of(tab, "canvas")).ceil().to_int_clamped(0, 700)
  for height in [needed + 5, needed, needed - 5] {
    tab.resize(390, height)
    tab.scroll_by(css(".notebook"), 0, 2000)
    tab.press("q")
    expect is_in_view(tab, css(".figures, .choices button"), height)
    expect is_in_view(tab, css("canvas"), height) == (height >= needed)
  }
}
