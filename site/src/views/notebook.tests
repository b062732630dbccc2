import test_tabs { BrowserTab, css, open_tab }
import ../helpers/visitor { drag, is_in_view, open_frozen, right_answer, tap, trace_opening }
import ./scrolling { expect_still_stroke, windows }

with test_tabs

// The proton went 110 mm, and its radius at full magnet was 162 mm when it was halfway.
test "a traced trail's figures are shown" {
  set_time_limit(3m)
  tab = open_frozen()
  trace_opening(tab, :proton)
  [length, radius, turning] = tab.texts(css(".figures dd")) else panic("there should be three")
  expect length.cut(' ') is (number, some("mm, end to end")) and number.to_int() is some(105..=111)
  expect radius.cut(' ').0.to_int() is some(150..=170)
  expect turning.starts_with("unknown")
}

test "a scrap of trail gets no question" {
  set_time_limit(3m)
  tab = open_frozen()
  drag(tab, [(152, 72), (155, 82)])
  expect tab.is_visible("Not enough to go on") and tab.count(css(".choices button")) == 0
}

test "a short trace has only a length, and says why, but a trail that was answered stays answered" {
  set_time_limit(3m)
  tab = open_frozen()
  drag(tab, [(200, 40), (209, 36)])
  [length, radius, turning] = tab.texts(css(".figures dd")) else panic("there should be three")
  expect length.words().list() is ["at", "least", number, "mm"] and number.to_int() is some(8..=13)
  expect radius.starts_with("unknown") and turning == "unknown"
  expect tab.is_visible("Not enough to go on")
  expect tab.has_text(css(".quiz"), "Too little of the trail shows in one piece.")

  trace_opening(tab, :proton)
  tab.click("Proton")
  drag(tab, [(200, 40), (209, 36)])
  expect tab.texts(css(".figures dd")) == [length, radius, turning]
  expect tab.is_visible("Yes, a proton") and not tab.is_visible("Not enough to go on")
}

// ## When Quiz me has nothing to ask

fn notice() -> Text { css(".toast, .notice", showing: "No trail that's left") }

// With the tests' seed, the opening has two more trails, of electrons that its muon knocked out.
fn open_with_all_answered(width: Int, height: Int) -> BrowserTab {
  tab = open_tab("/")
  tab.resize(width, height)
  for _ in 0..7 {
    tab.click("Quiz me")
    tab.click(right_answer(tab).title)
  }

  expect tab.is_visible("7 of 7 right") and tab.count(notice()) == 0
  tab
}

fn expect_one_clear_notice(tab: BrowserTab, height: Int) {
  expect tab.count(notice()) == 1 and is_in_view(tab, notice(), height)
  box = tab.bounding_box(notice())
  expect not tab.bounding_boxes(css("canvas, .figures, .quiz")).any(other => other.overlaps(box))
}

test "on a phone, three presses of Quiz me give one notice, which covers nothing and goes on Resume" {
  set_time_limit(3m)
  tab = open_with_all_answered(390, 800)
  verdict = tab.texts(css(".figures, .quiz"))
  for _ in 0..3 { tab.click("Quiz me") }
  expect_one_clear_notice(tab, 800)
  expect tab.texts(css(".figures, .quiz")) == verdict
  expect is_in_view(tab, css("canvas, .figures, .quiz"), 800)
  expect tab.has_text(css("[role=status], [aria-live]"), "No trail that's left")

  tab.click("Resume")
  expect tab.count(notice()) == 0
}

test "in any window, however it's scrolled, there's one notice in view, which covers nothing" {
  set_time_limit(5m)
  (width, height) = each(windows)
  tab = open_with_all_answered(width, height)
  for has_verdict in [true, false] {
    // A tap on empty vapor clears the ink.
    if not has_verdict { tap(tab, 10, 170) }
    for distance in [0.0, 2000.0, -2000.0] {
      tab.scroll_by(css(".notebook"), 0, distance)
      tab.press("q")
      expect_one_clear_notice(tab, height)
      expect tab.is_visible(css(".verdict")) == has_verdict
    }
  }
}

test "the notice makes way for a trace" {
  set_time_limit(3m)
  tab = open_with_all_answered(390, 800)
  tab.press("q")
  expect tab.count(notice()) == 1
  expect_still_stroke(tab, 3)
  tab.pointer_up()
  expect tab.is_visible("Yes, a muon") and tab.count(notice()) == 0
}

test "the notice goes however she resumes, and doesn't come back with the next frozen frame" {
  set_time_limit(3m)
  tab = open_with_all_answered(1026, 524)
  for way in ["Resume", "f", "Magnet", "knob", "bench", "Shower"] {
    tab.press("q")
    expect tab.count(notice()) == 1
    match way {
      "f" => tab.press("f")
      "Magnet" => tab.type("Magnet", "50")
      "knob" => tap(tab, 30, 215)
      "bench" => tap(tab, 112, 236)
      else => tab.click(way)
    }

    expect tab.is_visible("Freeze") and tab.count(notice()) == 0
    tab.press("f")
    expect tab.count(notice()) == 0
  }
}
