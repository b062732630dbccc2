import test_tabs { BrowserTab, css, open_tab }
import ./visitor {
  amounts, drag, open_chamber, open_frozen, point_at, skip, slide, touch, trace_opening,
}

with test_tabs

test "a frozen frame holds still until the chamber resumes" {
  set_time_limit(3m)
  tab = open_frozen()
  before = amounts(tab)
  skip(tab, 500ms)
  expect tab.is_visible("Trace a trail") and amounts(tab) == before

  tab.click("Resume")
  skip(tab, 500ms)
  expect not tab.is_visible("Trace a trail") and amounts(tab) != before
}

// The proton went 110 mm, and its radius at full magnet was 162 mm when it was halfway.
test "a traced trail's figures are shown" {
  set_time_limit(3m)
  tab = open_frozen()
  trace_opening(tab, :proton)
  [length, radius, turning] = tab.texts(css(".figures dd")) else panic("there should be three")
  expect length.cut(' ') is (number, some("mm, end to end")) and number.to_int() is some(105..=111)
  expect radius.cut(' ').0.to_int() is some(150..=170)
  expect turning.starts_with("unknown")
}

test "turning the magnet ends a frozen frame" {
  set_time_limit(3m)
  tab = open_frozen()
  trace_opening(tab, :proton)
  tab.type("Magnet", "-50")
  expect tab.is_visible("Freeze") and tab.count(css(".figures")) == 0
}

test "a right answer is scored, and ticked in the guide" {
  set_time_limit(3m)
  tab = open_frozen()
  trace_opening(tab, :alpha)
  expect tab.texts(css(".choices button")).size == 3 and not tab.is_visible("gives off alphas")
  tab.click("Alpha")
  expect tab.is_visible("Yes, an alpha") and tab.is_visible("1 of 1 right")
  expect tab.texts(css(".named strong")) == ["Alpha"] and tab.is_visible("gives off alphas")
}

test "a wrong answer is explained, and can't be taken back by tracing again" {
  set_time_limit(3m)
  tab = open_frozen()
  trace_opening(tab, :proton)
  tab.click("Alpha")
  expect tab.is_visible("No, it was a proton")
  expect tab.is_visible("It's too long for an alpha, which stops within 55 mm.")

  trace_opening(tab, :proton)
  expect tab.count(css(".choices button")) == 0 and tab.count(css(".named")) == 0
  expect tab.is_visible("0 of 1 right")
}

// A second after the page opens, a stray proton starts 239 mm from the left and 49 mm down.
test "a proton's verdict has one origin, whether that's a plate or the vapor" {
  set_time_limit(3m)
  tab = open_chamber()
  drag(tab, [(112, 208), (239, 49.3)])
  skip(tab, 1500ms)
  tab.click("Freeze")
  drag(tab, [(238, 46), (231, 25), (225, 2)])
  expect tab.texts(css(".figures .plate")) == ["Ends at aluminum"]
  tab.click("Proton")
  expect tab.texts(css(".quiz p")) == [
    "It began in the aluminum.",
    "It's the nucleus of a hydrogen atom, knocked loose by an unseen neutron.",
  ]

  drag(tab, [(170, 62), (200, 43), (220, 34)])
  tab.click("Proton")
  expect tab.texts(css(".quiz p"))
    == ["It's the nucleus of a hydrogen atom, knocked out of the vapor by an unseen neutron."]
}

test "a scrap of trail gets no question" {
  set_time_limit(3m)
  tab = open_frozen()
  drag(tab, [(152, 72), (155, 82)])
  expect tab.is_visible("Not enough to go on") and tab.count(css(".choices button")) == 0
}

test "a short trace has only a length, and says why, but a trail that was answered stays answered" {
  set_time_limit(3m)
  tab = open_frozen()
  drag(tab, [(200, 40), (209, 36)])
  [length, radius, turning] = tab.texts(css(".figures dd")) else panic("there should be three")
  expect length.words().list() is ["at", "least", number, "mm"] and number.to_int() is some(8..=13)
  expect radius.starts_with("unknown") and turning == "unknown"
  expect tab.is_visible("Not enough to go on")
  expect tab.has_text(css(".quiz"), "Too little of the trail shows in one piece.")

  trace_opening(tab, :proton)
  tab.click("Proton")
  drag(tab, [(200, 40), (209, 36)])
  expect tab.texts(css(".figures dd")) == [length, radius, turning]
  expect tab.is_visible("Yes, a proton") and not tab.is_visible("Not enough to go on")
}

test "Quiz me freezes the frame, and asks about its trails until none is left" {
  set_time_limit(3m)
  tab = open_chamber()
  tab.click("Quiz me")
  var asked = 0
  while tab.texts(css(".choices button")).first() is some(choice) {
    tab.click(choice)
    tab.click("Quiz me")
    asked += 1
  }

  expect asked >= 5 and tab.is_visible("Resume")
  expect tab.has_text(css(".score"), "of {asked} right")
  expect tab.has_text(css(".notice"), "No trail that's left")
}

test "the guide gives the figures that the quiz goes by" {
  tab = open_tab("/")
  expect tab.texts(css(".guide .charge"))
    == ["negative", "positive", "negative", "positive", "positive"]
  expect tab.texts(css(".guide small")) == [
    "Length varies · radius up to 80 mm",
    "Length varies · radius up to 80 mm",
    "Length 90+ mm · radius 85+ mm",
    "Length 70–140 mm · radius 100–250 mm",
    "Length 25–55 mm · radius 280+ mm",
  ]

  expect tab.count(css(".guide .remark")) == 1
  expect tab.texts(css(".guide .kind-muon .remark"))
    == ["Most cross almost straight. A slow one bends like a proton."]
}

test "keys freeze, resume, ask and call a shower" {
  tab = open_tab("/")
  tab.press("f")
  expect tab.is_visible("Trace a trail")
  tab.press("f")
  expect tab.is_visible("Something just passed through")
  tab.press("q")
  expect tab.is_visible("What made it?")
  tab.press("s")
  expect tab.is_visible("Freeze") and tab.is_disabled("Shower")
}

test "keys still work once the slider has the focus" {
  tab = open_tab("/")
  tab.press_in("Magnet", "f")
  expect tab.is_visible("Trace a trail")
}

test "no order of clicks makes the page panic" {
  set_time_limit(3m)
  open_tab("/").run_random_steps(40)
}

test "a finger that was already resting on an empty part of the bench doesn't spoil a trace" {
  set_time_limit(3m)
  tab = open_frozen()
  touch(tab, 1, 196, 221)
  touch(tab, 2, 90, 150)
  tab.finger_up(finger: 1)
  slide(tab, 2, 136, 150)
  tab.finger_up(finger: 2)
  expect tab.has_text(css(".figures"), "end to end")
}

test "Quiz me takes over from a stroke that's under way" {
  set_time_limit(3m)
  tab = open_frozen()
  point_at(tab, 10, 170)
  tab.pointer_down()
  tab.press("q")
  point_at(tab, 12, 170)
  tab.pointer_up()
  expect tab.is_visible("What made it?")
}

test "holding F down freezes the frame, and leaves it frozen" {
  tab = open_tab("/")
  tab.key_down("f")
  tab.key_repeat("f")
  tab.key_up("f")
  expect tab.is_visible("Trace a trail")
}

fn open_with_muon_named() -> BrowserTab {
  tab = open_frozen()
  trace_opening(tab, :muon)
  tab.click("Muon")
  expect has_just_muon_named(tab)
  tab
}

fn has_just_muon_named(tab: BrowserTab) -> Bool {
  tab.texts(css(".score")) == ["1 of 1 right"] and tab.texts(css(".named strong")) == ["Muon"]
}

test "a shower leaves the score and the named kinds as they were" {
  set_time_limit(3m)
  tab = open_with_muon_named()
  tab.click("Shower")
  expect tab.is_disabled("Shower") and has_just_muon_named(tab)
}

// No claim stops a handler from putting back an earlier Visit, or calling `first_visit` again.
test "no button, key, slider or pointer changes the score or the named kinds" {
  set_time_limit(5m)
  tab = open_with_muon_named()
  for button in ["Quiz me", "Resume", "Freeze", "Resume", "Quiz me", "Shower"] {
    tab.click(button)
    expect has_just_muon_named(tab)
  }

  // By then the shower's wait is over, and S can call another.
  skip(tab, 3s)
  expect not tab.is_disabled("Shower") and has_just_muon_named(tab)
  for key in ["f", "f", "q", "s"] {
    tab.press(key)
    expect has_just_muon_named(tab)
  }

  tab.type("Magnet", "-50")
  expect has_just_muon_named(tab)

  // These take the knob, a plate, its ring, a source, and the glass or the pen.
  strokes = [
    [(30.0, 215.0), (12.0, 221.0)],
    [(112.0, 222.0), (150.0, 100.0)],
    [(203.0, 100.0), (150.0, 170.0)],
    [(243.0, 208.0), (200.0, 80.0)],
    [(90.0, 150.0), (136.0, 150.0)],
  ]

  for is_frozen in [false, true] {
    for stroke in strokes {
      if is_frozen and tab.is_visible("Freeze") { tab.click("Freeze") }
      drag(tab, stroke)
      expect has_just_muon_named(tab)
    }
  }

  touch(tab, 1, 90, 150)
  tab.cancel_touch()
  expect has_just_muon_named(tab)
}
