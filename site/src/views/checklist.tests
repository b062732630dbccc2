import test_tabs { BrowserTab, css, open_tab }
import ../helpers/visitor {
  Color, amounts, color, drag, is_in_view, open_chamber, redraw, reload, right_answer, skip, tap,
}

with test_tabs

fn plate_line(tab: BrowserTab) -> Text { tab.texts(css(".figures .plate")).join("") }

fn ticked(tab: BrowserTab) -> List<Text> { tab.texts(css(".experiments .done strong")) }

fn progress(tab: BrowserTab) -> Text { tab.texts(css(".experiments .count"))[0] }

fn announcements(tab: BrowserTab, title: Str) -> Int {
  tab.texts(css(".toast")).count(text => text.contains("Experiment done: {title}"))
}

// Has Quiz me trace trails, and names each rightly, until it asks about one that `is_wanted`.
fn quiz_until(tab: BrowserTab, is_wanted: fn() -> Bool) {
  loop {
    tab.press("q")
    expect tab.is_visible("What made it?")
    if is_wanted() { return }
    tab.click(right_answer(tab).title)
  }
}

fn after_shower_on(plate_home: F64, height: F64) -> BrowserTab {
  tab = open_chamber()
  drag(tab, [(112, plate_home), (150, height)])
  tab.click("Shower")
  skip(tab, 900ms)
  tab
}

fn is_muon_through_lead(tab: BrowserTab) -> Bool {
  plate_line(tab) == "Through lead" and right_answer(tab) == :muon
}

test "four experiments are listed, each with a hint, under a count" {
  tab = open_tab("/")
  expect tab.texts(css(".experiments strong"))
    == ["Stop an alpha", "Pierce the lead", "Anderson's photograph", "Matter from light"]
  hints = tab.texts(css(".experiments small"))
  expect hints.size == 4 and hints[0].contains("about 40 mm between americium and a plate")
  expect progress(tab) == "0 of 4" and ticked(tab).is_empty()
}

test "the opening list's last line brings the experiments into view, and the chamber runs on" {
  set_time_limit(8m)
  (line, items) = ("Try the four experiments.", css(".experiments li"))
  for (width, height) in [(1354, 786), (390, 800)] {
    tab = open_chamber()
    tab.resize(width, height)
    for key in [none, some("enter"), some("space")] {
      tab.focus("Freeze")
      expect is_in_view(tab, line, height) and not is_in_view(tab, items, height)
      if key is some(name) { tab.press_in(line, name) } else { tab.click(line) }
      before = amounts(tab)
      skip(tab, 300ms)
      expect tab.count(items) == 4 and is_in_view(tab, items, height)
      expect tab.is_focused(css(".experiments")) and amounts(tab) != before
    }

    tab.press("f")
    expect tab.is_visible("Trace a trail")
    tab.close()
  }
}

test "piercing the lead takes a right answer, is announced once, and stays ticked" {
  set_time_limit(8m)
  tab = after_shower_on(236, 90)
  quiz_until(tab, () => is_muon_through_lead(tab))
  tab.click("Proton")
  expect tab.is_visible("The lead would have stopped a proton.")

  quiz_until(tab, () => is_muon_through_lead(tab))
  before = ticked(tab)
  expect not before.has("Pierce the lead") and announcements(tab, "Pierce the lead") == 0
  tab.click("Muon")
  expect ticked(tab).has("Pierce the lead") and progress(tab) == "{before.size + 1} of 4"
  expect announcements(tab, "Pierce the lead") == 1

  skip(tab, 20s)
  tab.click("Shower")
  skip(tab, 900ms)
  quiz_until(tab, () => is_muon_through_lead(tab))
  count = progress(tab)
  tab.click("Muon")
  expect ticked(tab).has("Pierce the lead") and progress(tab) == count
  expect announcements(tab, "Pierce the lead") == 0
}

table evidence_for(title: Str) -> Str {
  "Stop an alpha"         => "The lead stopped it."
  "Pierce the lead"       => "Through lead"
  "Anderson's photograph" => "The plate slowed it, so the arrow points to the tighter side."
  else                    => "A gamma ray made it in the"
}

test "whoever follows the hints and goes by the figures does all four, and is congratulated" {
  set_time_limit(8m)
  tab = open_chamber()
  drag(tab, [(112, 222), (80, 40)])
  drag(tab, [(112, 236), (210, 90)])
  drag(tab, [(243, 208), (210, 133)])

  for _ in 0..8 {
    tab.click("Shower")
    skip(tab, 900ms)
    loop {
      before = ticked(tab)
      tab.press("q")
      expect ticked(tab) == before
      if before.size == 4 or not tab.is_visible("What made it?") { break }
      expect tab.count(css(".plate-story")) == 0 and tab.count(css(".celebration")) == 0

      tab.click(right_answer(tab).title)
      for title in ticked(tab).filter(one => not before.has(one)) {
        expect announcements(tab, title) == 1
        expect tab.has_text(css(".notebook"), evidence_for(title))
      }
    }

    if ticked(tab).size == 4 { break }
    skip(tab, 3s)
  }

  expect progress(tab) == "4 of 4" and tab.has_text(css(".celebration"), "You've done all four.")
  expect tab.has_text(css(".toasts"), "That's all four experiments.")

  score = tab.texts(css(".score"))
  reload(tab)
  expect progress(tab) == "4 of 4" and tab.has_text(css(".celebration"), "You've done all four.")
  expect tab.texts(css(".score")) == score and tab.count(css(".toast")) == 0
}

// A pair's positron dips under the copper, and comes back up through it 111 mm from the left.
fn asked_about_an_arrow() -> BrowserTab {
  tab = after_shower_on(222, 40)
  quiz_until(tab, () => plate_line(tab).contains("arrow"))
  tab
}

fn is_blue(seen: Color) -> Bool { seen.b > 240 and seen.r < 130 }

test "an arrow is drawn across the plate, both before and after the answer" {
  set_time_limit(8m)
  tab = asked_about_an_arrow()
  expect plate_line(tab).starts_with("Through copper · Ends at copper")
  expect plate_line(tab).contains("24 mm and 7 mm at full magnet")
  redraw(tab)
  expect is_blue(color(tab, 111, 39.5)) and is_blue(color(tab, 107.4, 35.5))

  tab.click("Positron")
  expect tab.is_visible("A gamma ray made it in the copper. The copper stopped it.")
  redraw(tab)
  expect is_blue(color(tab, 111, 39.5))

  tap(tab, 10, 170)
  redraw(tab)
  expect not is_blue(color(tab, 111, 39.5))
}

test "a full notebook fits a window of 1354 by 786 with the guide, and its verdict shows on a phone" {
  set_time_limit(8m)
  tab = asked_about_an_arrow()
  tab.resize(1354, 786)
  for part in ["h1", ".figures", ".choices", ".guide ul"] {
    box = tab.bounding_box(css(part))
    expect box.y >= 0 and box.y + box.height <= 786
  }

  tab.resize(390, 800)
  tab.click("Positron")
  notebook = tab.bounding_box(css(".notebook"))
  expect tab.bounding_boxes(css(".toast")).map(toast => toast.overlaps(notebook)) == [false, false]
  tab.resize(320, 568)
  expect not tab.overflows_horizontally(css("html, aside"))
}
