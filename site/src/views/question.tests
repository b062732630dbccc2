import test_tabs { css }
import ../helpers/visitor { drag, open_chamber, open_frozen, point_at, skip, trace_opening }
import ../kinds { Kind }

with test_tabs

test "README.md's first trail reads as it's shown there" {
  set_time_limit(3m)
  tab = open_chamber()
  skip(tab, 1s)
  tab.press("f")
  trace_opening(tab, :alpha)
  [length, radius, turning] = tab.texts(css(".figures dd")) else panic("there should be three")
  expect length == "44 mm, end to end" and radius.starts_with("over 148 mm at full magnet")
  expect turning.starts_with("unknown") and tab.is_visible("What made it?")

  tab.click("Alpha")
  expect tab.is_visible("Yes, an alpha")
}

test "a right answer is scored, and ticked in the guide" {
  set_time_limit(3m)
  tab = open_frozen()
  trace_opening(tab, :alpha)
  expect tab.texts(css(".choices button")).size == 3 and not tab.is_visible("gives off alphas")
  tab.click("Alpha")
  expect tab.is_visible("Yes, an alpha") and tab.is_visible("1 of 1 right")
  expect tab.texts(css(".named strong")) == ["Alpha"] and tab.is_visible("gives off alphas")
}

test "a wrong answer is explained, and can't be taken back by tracing again" {
  set_time_limit(3m)
  tab = open_frozen()
  trace_opening(tab, :proton)
  tab.click("Alpha")
  expect tab.is_visible("No, it was a proton")
  expect tab.is_visible("It's too long for an alpha, which stops within 55 mm.")

  trace_opening(tab, :proton)
  expect tab.count(css(".choices button")) == 0 and tab.count(css(".named")) == 0
  expect tab.is_visible("0 of 1 right")
}

// A second after the page opens, a stray proton starts 239 mm from the left and 49 mm down.
test "a proton's verdict has one origin, whether that's a plate or the vapor" {
  set_time_limit(3m)
  tab = open_chamber()
  drag(tab, [(112, 208), (239, 49.3)])
  skip(tab, 1500ms)
  tab.click("Freeze")
  drag(tab, [(238, 46), (231, 25), (225, 2)])
  expect tab.texts(css(".figures .plate")) == ["Ends at aluminum"]
  tab.click("Proton")
  expect tab.texts(css(".quiz p")) == [
    "It began in the aluminum.",
    "It's the nucleus of a hydrogen atom, knocked loose by an unseen neutron.",
  ]

  drag(tab, [(170, 62), (200, 43), (220, 34)])
  tab.click("Proton")
  expect tab.texts(css(".quiz p"))
    == ["It's the nucleus of a hydrogen atom, knocked out of the vapor by an unseen neutron."]
}

test "Quiz me freezes the frame, and asks about its trails until none is left" {
  set_time_limit(3m)
  tab = open_chamber()
  tab.click("Quiz me")
  var asked = 0
  while tab.texts(css(".choices button")).first() is some(choice) {
    tab.click(choice)
    tab.click("Quiz me")
    asked += 1
  }

  expect asked >= 5 and tab.is_visible("Resume")
  expect tab.has_text(css(".score"), "of {asked} right")
  expect tab.has_text(css(".notice"), "No trail that's left")
}

test "Quiz me takes over from a stroke that's under way" {
  set_time_limit(3m)
  tab = open_frozen()
  point_at(tab, 10, 170)
  tab.pointer_down()
  tab.press("q")
  point_at(tab, 12, 170)
  tab.pointer_up()
  expect tab.is_visible("What made it?")
}

test "a right answer hears its kind's story" {
  set_time_limit(3m)
  tab = open_frozen()
  stories = [
    (Kind.muon, "A cosmic ray made it high in the air, and it came straight through the roof."),
    (Kind.alpha, "It's a helium nucleus, so heavy and slow that a few centimeters of air stop it."),
    (
      Kind.positron,
      "It's antimatter. Carl Anderson found it in 1932, with a cloud chamber and a lead plate.",
    ),
    (Kind.electron, "It's so light that the magnet winds it up, and every atom nudges it."),
    (
      Kind.proton,
      "It's the nucleus of a hydrogen atom, knocked out of the vapor by an unseen neutron.",
    ),
  ]

  for (kind, story) in stories {
    trace_opening(tab, kind)
    tab.click(kind.title)
    expect tab.texts(css(".quiz p")) == [story]
  }

  expect tab.is_visible("5 of 5 right")
}

test "a short, straight part of the muon could be anything, and a longer one can't be an electron" {
  set_time_limit(3m)
  tab = open_frozen()
  drag(tab, [(150, 66), (157, 88)])
  expect tab.is_visible("It looks straight with the magnet at 80%.")
  expect tab.is_visible("Not enough to go on")
  expect tab.is_visible(
    "Any kind could have left this much. Trace more of it, or try a longer trail."
  )

  drag(tab, [(150, 66), (164, 112)])
  tab.click("Electron")
  expect tab.is_visible("No, it was a muon") and tab.is_visible("0 of 1 right")
  expect tab.is_visible("It's too straight for an electron, whose radius is at most 80 mm.")
}
