// Two fingers on the page at once.
import test_tabs { BrowserTab, css }
import ./helpers/visitor { color, open_chamber, open_frozen, redraw, right_answer, slide, touch }

with test_tabs

// Returns what the notebook says once the opening's muon has been traced.
fn trace_muon(tab: BrowserTab, halfway: fn()) -> List<Text> {
  touch(tab, 1, 131, 3)
  slide(tab, 1, 155, 82)
  halfway()
  slide(tab, 1, 186, 176)
  tab.finger_up(finger: 1)
  tab.texts(css(".notebook"))
}

test "a second finger on the box or the bench changes nothing about a trace" {
  set_time_limit(3m)
  tab = open_frozen()
  alone = trace_muon(tab, () => {})
  expect tab.is_visible("What made it?") and right_answer(tab) == :muon

  disturbed = trace_muon(tab, () => {
    for (x, y) in [(10.0, 170.0), (112.0, 236.0)] {
      touch(tab, 2, x, y)
      tab.finger_up(finger: 2)
    }
  })

  expect disturbed == alone and tab.is_visible("Resume")
}

test "a second finger still does nothing once the first has lifted, but a new press works" {
  set_time_limit(3m)
  tab = open_frozen()
  muon = trace_muon(tab, () => touch(tab, 2, 90, 150))
  slide(tab, 2, 136, 150)
  expect tab.texts(css(".notebook")) == muon and right_answer(tab) == :muon

  touch(tab, 3, 90, 150)
  tab.finger_up(finger: 2)
  slide(tab, 3, 136, 150)
  tab.finger_up(finger: 3)
  expect right_answer(tab) == :alpha
}

test "a second finger on the knob leaves the magnet alone, and the lead to the first" {
  set_time_limit(8m)
  tab = open_chamber()
  touch(tab, 1, 112, 236)
  slide(tab, 1, 130, 200)
  touch(tab, 2, 12, 221)
  tab.finger_up(finger: 2)
  slide(tab, 1, 200, 80)
  tab.finger_up(finger: 1)
  expect tab.is_visible("Magnet 80% toward you")

  // The lead is lighter than the vapor, and its empty slot on the bench is black.
  redraw(tab)
  expect color(tab, 240, 80).r > 60 and color(tab, 112, 236).r < 40
}

test "once a touch has been interrupted, the next press works" {
  set_time_limit(3m)
  tab = open_chamber()
  touch(tab, 1, 112, 236)
  slide(tab, 1, 130, 200)
  tab.cancel_touch()
  touch(tab, 2, 12, 221)
  expect tab.is_visible("Magnet 70% away from you")
}

fn drag_slider(tab: BrowserTab) {
  tab.finger_down(css(".magnet"), 80, 10, finger: 2)
  tab.finger_move(css(".magnet"), 120, 10, finger: 2)
  tab.finger_up(finger: 2)
}

test "a second finger on the slider neither loses a trace nor fights the knob, and works afterward" {
  set_time_limit(3m)
  tab = open_frozen()
  alone = trace_muon(tab, () => {})
  expect trace_muon(tab, () => drag_slider(tab)) == alone

  touch(tab, 1, 36, 221)
  drag_slider(tab)
  expect tab.value("Magnet") == "70"
  tab.finger_up(finger: 1)
  drag_slider(tab)
  expect tab.value("Magnet").starts_with("-")
}

test "a finger that lands short of a trail is already tracing, so a second doesn't take over" {
  set_time_limit(3m)
  tab = open_frozen()
  touch(tab, 1, 75, 150)
  touch(tab, 2, 131, 3)
  slide(tab, 2, 155, 82)
  expect tab.is_visible("Trace a trail")

  slide(tab, 1, 136, 150)
  tab.finger_up(finger: 1)
  expect right_answer(tab) == :alpha
}

test "a finger that was already resting on an empty part of the bench doesn't spoil a trace" {
  set_time_limit(3m)
  tab = open_frozen()
  touch(tab, 1, 196, 221)
  touch(tab, 2, 90, 150)
  tab.finger_up(finger: 1)
  slide(tab, 2, 136, 150)
  tab.finger_up(finger: 2)
  expect tab.has_text(css(".figures"), "end to end")
}
