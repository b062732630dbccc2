import test_tabs { css }
import ../helpers/visitor { open_chamber }

with test_tabs

test "the bench's notes show in a window of 641 pixels, and only the tools' names in one of 640" {
  set_time_limit(3m)
  tab = open_chamber()
  notes: List<Text> = ["stops alphas", "stops protons too", "stops most electrons"]
  tab.resize(641, 800)
  expect tab.texts(css("svg .note")) == notes + List<Text>.filled(3, "gives off what?")
  expect notes.all(note => tab.is_visible(note)) and tab.is_visible("gives off what?")

  tab.resize(640, 800)
  expect not tab.is_visible(css("svg .note"))
  for name in ["Aluminum", "Copper", "Lead", "Americium", "Strontium-90", "Sodium-22"] {
    expect tab.is_visible(css("svg text", showing: name))
  }
}
