import test_tabs { BrowserTab, css, open_tab }
import ../helpers/visitor { is_in_view, right_answer, tap }
import ./scrolling { expect_still_stroke, windows }

with test_tabs

fn notice() -> Text { css(".toast, .notice", showing: "No trail that's left") }

// With the tests' seed, the opening has two more trails, of electrons that its muon knocked out.
fn open_with_all_answered(width: Int, height: Int) -> BrowserTab {
  tab = open_tab("/")
  tab.resize(width, height)
  for _ in 0..7 {
    tab.click("Quiz me")
    tab.click(right_answer(tab).title)
  }

  expect tab.is_visible("7 of 7 right") and tab.count(notice()) == 0
  tab
}

fn expect_one_clear_notice(tab: BrowserTab, height: Int) {
  expect tab.count(notice()) == 1 and is_in_view(tab, notice(), height)
  box = tab.bounding_box(notice())
  expect not tab.bounding_boxes(css("canvas, .figures, .quiz")).any(other => other.overlaps(box))
}

test "on a phone, three presses of Quiz me give one notice, which covers nothing and goes on Resume" {
  set_time_limit(3m)
  tab = open_with_all_answered(390, 800)
  verdict = tab.texts(css(".figures, .quiz"))
  for _ in 0..3 { tab.click("Quiz me") }
  expect_one_clear_notice(tab, 800)
  expect tab.texts(css(".figures, .quiz")) == verdict
  expect is_in_view(tab, css("canvas, .figures, .quiz"), 800)
  expect tab.has_text(css("[role=status], [aria-live]"), "No trail that's left")

  tab.click("Resume")
  expect tab.count(notice()) == 0
}

test "in any window, however it's scrolled, there's one notice in view, which covers nothing" {
  set_time_limit(5m)
  (width, height) = each(windows)
  tab = open_with_all_answered(width, height)
  for has_verdict in [true, false] {
    // A tap on empty vapor clears the ink.
    if not has_verdict { tap(tab, 10, 170) }
    for distance in [0.0, 2000.0, -2000.0] {
      tab.scroll_by(css(".notebook"), 0, distance)
      tab.press("q")
      expect_one_clear_notice(tab, height)
      expect tab.is_visible(css(".verdict")) == has_verdict
    }
  }
}

test "the notice makes way for a trace" {
  set_time_limit(3m)
  tab = open_with_all_answered(390, 800)
  tab.press("q")
  expect tab.count(notice()) == 1
  expect_still_stroke(tab, 3)
  tab.pointer_up()
  expect tab.is_visible("Yes, a muon") and tab.count(notice()) == 0
}

test "the notice goes however she resumes, and doesn't come back with the next frozen frame" {
  set_time_limit(3m)
  tab = open_with_all_answered(1026, 524)
  for way in ["Resume", "f", "Magnet", "knob", "bench", "Shower"] {
    tab.press("q")
    expect tab.count(notice()) == 1
    match way {
      "f" => tab.press("f")
      "Magnet" => tab.type("Magnet", "50")
      "knob" => tap(tab, 30, 215)
      "bench" => tap(tab, 112, 236)
      else => tab.click(way)
    }

    expect tab.is_visible("Freeze") and tab.count(notice()) == 0
    tab.press("f")
    expect tab.count(notice()) == 0
  }
}
