import test_tabs { BrowserTab, css }
import ./visitor { drag, open_chamber, skip }

with test_tabs

fn open_frozen() -> BrowserTab {
  tab = open_chamber()
  tab.click("Freeze")
  tab
}

fn trace_proton(tab: BrowserTab) { drag(tab, [(170, 60), (200, 40), (235, 26), (270, 20)]) }

test "a frozen frame holds still until the chamber resumes" {
  set_time_limit(3m)
  tab = open_frozen()
  amounts = tab.texts(css(".ledger dd"))
  skip(tab, 500ms)
  expect tab.is_visible("Trace a trail") and tab.texts(css(".ledger dd")) == amounts

  tab.click("Resume")
  skip(tab, 500ms)
  expect not tab.is_visible("Trace a trail") and tab.texts(css(".ledger dd")) != amounts
}

// The proton went 110 mm, and its radius at full magnet was 162 mm when it was halfway.
test "a traced trail's figures are shown" {
  set_time_limit(3m)
  tab = open_frozen()
  trace_proton(tab)
  [length, radius, turning] = tab.texts(css(".figures dd")) else panic("there should be three")
  expect length.cut(' ') is (number, some("mm, end to end")) and number.to_int() is some(105..=111)
  expect radius.cut(' ').0.to_int() is some(150..=170)
  expect turning.starts_with("unknown")
}

test "turning the magnet ends a frozen frame" {
  set_time_limit(3m)
  tab = open_frozen()
  trace_proton(tab)
  tab.type("Magnet", "-50")
  expect tab.is_visible("Freeze") and tab.count(css(".figures")) == 0
}
