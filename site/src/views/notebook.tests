import test_tabs { BrowserTab, css, open_tab, wait }
import ../visitor { is_in_view, open_chamber, point_at, right_answer }

with test_tabs

const line = "Try the four experiments."

fn top_of(tab: BrowserTab, selector: Str) -> F64 { tab.bounding_box(css(selector)).y }

// A browser scrolls by whole pixels, as when it keeps its place under a notebook that has grown.
fn is_still_at(tab: BrowserTab, selector: Str, top: F64) -> Bool {
  (top_of(tab, selector) - top).abs() < 1
}

test "after the line about the experiments, Quiz me shows the figures, the answers and the picture" {
  set_time_limit(3m)
  (width, height) = each((1354, 786), (390, 800))
  tab = open_tab("/")
  tab.resize(width, height)
  tab.click(line)
  for _ in 0..2 {
    tab.press("q")
    expect tab.count(css(".figures dt")) == 3 and tab.count(css(".choices button")) >= 2
    expect is_in_view(tab, css(".figures, .choices button, canvas"), height)
    tab.click(right_answer(tab).title)
  }
}

test "a trace by hand scrolls nothing until the pen is lifted, and then shows its question" {
  set_time_limit(3m)
  tab = open_chamber()
  tab.click(line)
  tab.press("f")
  before = top_of(tab, ".experiments")
  point_at(tab, 131, 3)
  tab.pointer_down()
  for (x, y) in [(140.0, 33.0), (155.0, 82.0), (186.0, 176.0)] {
    point_at(tab, x, y)
    wait(100ms)
    expect is_still_at(tab, ".experiments", before) and top_of(tab, "canvas") == 0
  }

  tab.pointer_up()
  expect right_answer(tab) == :muon and is_in_view(tab, css(".figures, .choices button"), 524)
}
