import test_tabs { BrowserTab, css, open_tab }
import ./helpers/visitor {
  amounts, drag, open_chamber, open_frozen, point_at, skip, tap, touch, trace_opening,
}

with test_tabs

test "a frozen frame holds still until the chamber resumes" {
  set_time_limit(3m)
  tab = open_frozen()
  before = amounts(tab)
  skip(tab, 500ms)
  expect tab.is_visible("Trace a trail") and amounts(tab) == before

  tab.click("Resume")
  skip(tab, 500ms)
  expect not tab.is_visible("Trace a trail") and amounts(tab) != before
}

test "turning the magnet ends a frozen frame" {
  set_time_limit(3m)
  tab = open_frozen()
  trace_opening(tab, :proton)
  tab.type("Magnet", "-50")
  expect tab.is_visible("Freeze") and tab.count(css(".figures")) == 0
}

test "no order of clicks makes the page panic" {
  set_time_limit(3m)
  open_tab("/").run_random_steps(40)
}

fn open_with_muon_named() -> BrowserTab {
  tab = open_frozen()
  trace_opening(tab, :muon)
  tab.click("Muon")
  expect has_just_muon_named(tab)
  tab
}

fn has_just_muon_named(tab: BrowserTab) -> Bool {
  tab.texts(css(".score")) == ["1 of 1 right"] and tab.texts(css(".named strong")) == ["Muon"]
}

test "a shower leaves the score and the named kinds as they were" {
  set_time_limit(3m)
  tab = open_with_muon_named()
  tab.click("Shower")
  expect tab.is_disabled("Shower") and has_just_muon_named(tab)
}

// No claim stops a handler from putting back an earlier Visit, or calling `first_visit` again.
test "no button, key, slider or pointer changes the score or the named kinds" {
  set_time_limit(5m)
  tab = open_with_muon_named()
  for button in ["Quiz me", "Resume", "Freeze", "Resume", "Quiz me", "Shower"] {
    tab.click(button)
    expect has_just_muon_named(tab)
  }

  // By then the shower's wait is over, and S can call another.
  skip(tab, 3s)
  expect not tab.is_disabled("Shower") and has_just_muon_named(tab)
  for key in ["f", "f", "q", "s"] {
    tab.press(key)
    expect has_just_muon_named(tab)
  }

  tab.type("Magnet", "-50")
  expect has_just_muon_named(tab)

  // These take the knob, a plate, its ring, a source, and the glass or the pen.
  strokes = [
    [(30.0, 215.0), (12.0, 221.0)],
    [(112.0, 222.0), (150.0, 100.0)],
    [(203.0, 100.0), (150.0, 170.0)],
    [(243.0, 208.0), (200.0, 80.0)],
    [(90.0, 150.0), (136.0, 150.0)],
  ]

  for is_frozen in [false, true] {
    for stroke in strokes {
      if is_frozen and tab.is_visible("Freeze") { tab.click("Freeze") }
      drag(tab, stroke)
      expect has_just_muon_named(tab)
    }
  }

  touch(tab, 1, 90, 150)
  tab.cancel_touch()
  expect has_just_muon_named(tab)
}

// A test can't see the cursor, so this goes by the two classes from which style.css sets it.
fn cursor_at(tab: BrowserTab, x: F64, y: F64) -> Str {
  point_at(tab, x, y)
  if tab.is_visible(css("canvas.grab")) { return "hand" }
  if tab.is_visible(css("canvas.frozen")) { "crosshair" } else { "arrow" }
}

test "the cursor is a hand over what she can take, and a crosshair over a plate in a frozen frame" {
  set_time_limit(3m)
  tab = open_chamber()
  drag(tab, [(112, 222), (150, 100)])
  knob_lead_and_americium = [(24.0, 221.0), (112.0, 236.0), (243.0, 208.0)]
  for (over_copper, over_vapor) in [("hand", "arrow"), ("crosshair", "crosshair")] {
    expect cursor_at(tab, 150, 100) == over_copper
    for (x, y) in knob_lead_and_americium {
      expect cursor_at(tab, 10, 170) == over_vapor and cursor_at(tab, x, y) == "hand"
    }

    tab.press("f")
  }
}

test "a tap on the empty bench leaves a question alone, and one on the pool clears the trace" {
  set_time_limit(3m)
  tab = open_frozen()
  trace_opening(tab, :muon)
  asked = tab.texts(css(".notebook"))
  tap(tab, 196, 236)
  expect tab.is_visible("What made it?") and tab.texts(css(".notebook")) == asked
  expect tab.is_visible("Resume")

  tap(tab, 10, 185)
  expect tab.is_visible("Trace a trail") and tab.count(css(".figures")) == 0
  expect tab.is_visible("Resume")
}
