import test_tabs { css }
import ../helpers/visitor { drag, open_frozen, trace_opening }

with test_tabs

// The proton went 110 mm, and its radius at full magnet was 162 mm when it was halfway.
test "a traced trail's figures are shown" {
  set_time_limit(3m)
  tab = open_frozen()
  trace_opening(tab, :proton)
  [length, radius, turning] = tab.texts(css(".figures dd")) else panic("there should be three")
  expect length.cut(' ') is (number, some("mm, end to end")) and number.to_int() is some(105..=111)
  expect radius.cut(' ').0.to_int() is some(150..=170)
  expect turning.starts_with("unknown")
}

test "a scrap of trail gets no question" {
  set_time_limit(3m)
  tab = open_frozen()
  drag(tab, [(152, 72), (155, 82)])
  expect tab.is_visible("Not enough to go on") and tab.count(css(".choices button")) == 0
}

test "a short trace has only a length, and says why, but a trail that was answered stays answered" {
  set_time_limit(3m)
  tab = open_frozen()
  drag(tab, [(200, 40), (209, 36)])
  [length, radius, turning] = tab.texts(css(".figures dd")) else panic("there should be three")
  expect length.words().list() is ["at", "least", number, "mm"] and number.to_int() is some(8..=13)
  expect radius.starts_with("unknown") and turning == "unknown"
  expect tab.is_visible("Not enough to go on")
  expect tab.has_text(css(".quiz"), "Too little of the trail shows in one piece.")

  trace_opening(tab, :proton)
  tab.click("Proton")
  drag(tab, [(200, 40), (209, 36)])
  expect tab.texts(css(".figures dd")) == [length, radius, turning]
  expect tab.is_visible("Yes, a proton") and not tab.is_visible("Not enough to go on")
}
