import test_tabs { BrowserTab, css, open_blank_tab, open_tab }
import ./helpers/visitor {
  brightest, color, drag, open_chamber, open_frozen, redraw, reload, right_answer, skip,
  trace_opening,
}

with test_tabs

// All that the panel shows of her progress.
data Shown { score: Text = "", named: List<Text> = [], count: Text = "0 of 4" }

fn shown(tab: BrowserTab) -> Shown {
  Shown {
    score: tab.texts(css(".score")).join(""),
    named: tab.texts(css(".named strong")),
    count: tab.texts(css(".experiments .count"))[0],
  }
}

// Returns the kind that she named.
fn answer_rightly(tab: BrowserTab) -> Text {
  tab.click("Quiz me")
  right = right_answer(tab).title
  tab.click(right)
  right
}

fn answer_wrongly(tab: BrowserTab) {
  tab.click("Quiz me")
  right = right_answer(tab).title
  tab.click(tab.texts(css(".choices button")).filter(choice => choice != right)[0])
}

test "the score, the ticks and the colors outlast a reload" {
  set_time_limit(8m)
  tab = open_frozen()
  trace_opening(tab, :muon)
  tab.click("Muon")
  trace_opening(tab, :alpha)
  tab.click("Proton")
  reload(tab)
  expect shown(tab) == Shown { score: "1 of 2 right", named: ["Muon"] }

  redraw(tab)
  (muon, alpha) = (brightest(tab, 139, 24, 38), color(tab, 110, 149))
  expect muon.g > muon.r + 30 and muon.g > muon.b + 30
  expect alpha.b >= alpha.g >= alpha.r > 200
}

test "new answers add to the score, about a shower's muon or the opening's again" {
  set_time_limit(8m)
  tab = open_frozen()
  trace_opening(tab, :muon)
  tab.click("Muon")
  trace_opening(tab, :alpha)
  tab.click("Proton")
  reload(tab)

  skip(tab, 30s)
  tab.click("Shower")
  skip(tab, 900ms)
  tab.click("Freeze")
  drag(tab, [(212, 4), (246, 88), (288, 178)])
  tab.click("Muon")
  for _ in 0..3 {
    expect shown(tab) == Shown { score: "2 of 3 right", named: ["Muon"] }
    reload(tab)
  }

  tab.click("Freeze")
  trace_opening(tab, :muon)
  tab.click("Muon")
  expect shown(tab) == Shown { score: "3 of 4 right", named: ["Muon"] }
}

test "the bench still says what a source gives off" {
  set_time_limit(8m)
  tab = open_frozen()
  trace_opening(tab, :positron)
  tab.click("Positron")
  reload(tab)
  expect tab.texts(css("svg text", showing: "gives off"))
    == ["Americiumgives off what?", "Strontium-90gives off what?", "Sodium-22gives off positrons"]
}

test "an experiment that a trace finished is kept and isn't announced again, but the chamber is new" {
  set_time_limit(8m)
  tab = open_chamber()
  drag(tab, [(112, 236), (150, 90)])
  tab.type("Magnet", "100")
  tab.click("Shower")
  skip(tab, 900ms)
  tab.click("Freeze")
  drag(tab, [(170, 4), (177, 50), (181, 70)])
  tab.click("Muon")
  expect shown(tab) == Shown { score: "1 of 1 right", named: ["Muon"] }
  drag(tab, [(170, 4), (177, 50), (184, 86), (205, 178)])
  expect tab.count(css(".toast")) == 1 and tab.count(css(".figures, .verdict")) == 2

  reload(tab)
  expect shown(tab) == Shown { score: "1 of 1 right", named: ["Muon"], count: "1 of 4" }
  expect tab.texts(css(".experiments .done strong")) == ["Pierce the lead"]
  expect tab.count(css(".toast, .figures, .verdict")) == 0
  expect tab.is_visible("Freeze") and tab.is_visible("Magnet 80% toward you")

  // The lead is back on the bench, where its slot would be black.
  redraw(tab)
  expect color(tab, 112, 236).r > 60
}

// This is the text that a tab holds today, which later versions have to read.
const all_four = """
  \{"answers":[\{"guess":"alpha","maker":"alpha"},\{"guess":"proton","maker":"muon"},
  \{"guess":"muon","maker":"muon"},\{"guess":"positron","maker":"positron"}],
  "done":["stop_an_alpha","pierce_the_lead","andersons_photograph","matter_from_light"]}
  """

test "all four experiments are celebrated in the panel after a reload, with no notice" {
  tab = open_blank_tab()
  tab.store(:tab, "progress", all_four)
  tab.visit("/")
  expect shown(tab)
    == Shown { score: "3 of 4 right", named: ["Positron", "Muon", "Alpha"], count: "4 of 4" }
  expect tab.count(css(".celebration")) == 1 and tab.count(css(".toast")) == 0

  _ = answer_rightly(tab)
  expect shown(tab).score == "4 of 5 right" and tab.count(css(".toast")) == 0
}

test "a new tab starts from nothing, and each tab keeps its own progress" {
  first = open_tab("/")
  kind = answer_rightly(first)
  second = open_tab("/")
  expect shown(second) == Shown {}

  answer_wrongly(second)
  for _ in 0..2 {
    expect shown(first) == Shown { score: "1 of 1 right", named: [kind] }
    expect shown(second) == Shown { score: "0 of 1 right" }
    first.reload()
    second.reload()
  }
}

// ## When storage fails

fn notices(tab: BrowserTab) -> List<Text> { tab.texts(css(".toast, [role=alert]")) }

test "with storage full she still scores, and is told just once" {
  set_time_limit(8m)
  tab = open_chamber()
  tab.set_storage_full(true)
  tab.click("Freeze")
  trace_opening(tab, :muon)
  tab.click("Muon")
  expect notices(tab) is [only] and only.contains("won't save your progress")

  skip(tab, 10s)
  trace_opening(tab, :alpha)
  tab.click("Alpha")
  expect shown(tab) == Shown { score: "2 of 2 right", named: ["Muon", "Alpha"] }
  expect notices(tab).is_empty()
}

test "what couldn't be saved lasts while she's in another app, and is saved once there's room" {
  tab = open_tab("/")
  _ = answer_rightly(tab)
  tab.set_storage_full(true)
  tab.reload()
  expect shown(tab).score == "1 of 1 right" and notices(tab).is_empty()

  answer_wrongly(tab)
  tab.hide()
  tab.show()
  expect shown(tab).score == "1 of 2 right" and tab.is_visible("Resume")

  tab.set_storage_full(false)
  _ = answer_rightly(tab)
  tab.reload()
  expect shown(tab).score == "2 of 3 right"
}

test "if what was saved can't be read, she starts from nothing, and is saved again from there" {
  set_time_limit(3m)
  nonsense = each(
    "",
    "nonsense",
    "null",
    "[]",
    `{}`,
    `{"answers":7,"done":["stop_an_alpha"]}`,
    all_four.replace("proton", "pion"),
    all_four.first_bytes(80),
  )

  tab = open_tab("/")
  answer_wrongly(tab)
  expect tab.stored_keys(:tab) == ["progress"]
  tab.store(:tab, "progress", nonsense)
  tab.hide()
  tab.show()
  expect shown(tab) == Shown { score: "0 of 1 right" }
  tab.reload()
  expect shown(tab) == Shown {} and notices(tab).is_empty()

  kind = answer_rightly(tab)
  for _ in 0..2 {
    expect shown(tab) == Shown { score: "1 of 1 right", named: [kind] }
    tab.reload()
  }
}

test "an experiment that was saved four times is still only one" {
  tab = open_blank_tab()
  repeated = List.filled(4, `"stop_an_alpha"`).join(",")
  tab.store(:tab, "progress", `{"answers":[],"done":[` + repeated + "]}")
  tab.visit("/")
  expect shown(tab).count == "1 of 4" and tab.count(css(".celebration")) == 0
}

test "coming back from another app leaves her frozen frame as it was" {
  tab = open_tab("/")
  answer_wrongly(tab)
  before = tab.texts(css(".notebook"))
  tab.hide()
  tab.show()
  expect tab.texts(css(".notebook")) == before and tab.is_visible("Resume")
}

// Back can bring out a page that the browser had put away, while a later one in the same tab saved.
test "a page that was put away catches up with its tab, so a reload still changes nothing" {
  tab = open_tab("/")
  answer_wrongly(tab)
  tab.hide()
  tab.store(:tab, "progress", all_four, is_heard: false)
  tab.show()
  expect shown(tab).score == "3 of 4 right" and shown(tab).count == "4 of 4"
  expect notices(tab).is_empty()

  answer_wrongly(tab)
  tab.reload()
  expect shown(tab).score == "3 of 5 right" and shown(tab).count == "4 of 4"
}
