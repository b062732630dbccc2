import test_tabs { css, open_tab }
import ../helpers/visitor { open_frozen, reload, trace_opening }
import ../kinds { Kind }

with test_tabs

test "the guide gives the figures that the quiz goes by" {
  tab = open_tab("/")
  expect tab.texts(css(".guide .charge"))
    == ["negative", "positive", "negative", "positive", "positive"]
  expect tab.texts(css(".guide small")) == [
    "Length varies · radius up to 80 mm",
    "Length varies · radius up to 80 mm",
    "Length 90+ mm · radius 85+ mm",
    "Length 70–140 mm · radius 100–250 mm",
    "Length 25–55 mm · radius 280+ mm",
  ]

  expect tab.count(css(".guide .remark")) == 1
  expect tab.texts(css(".guide .kind-muon .remark"))
    == ["Most cross almost straight. A slow one bends like a proton."]
}

test "the guide suggests a shower once all five kinds are named, and still does after a reload" {
  set_time_limit(3m)
  (tab, line) = (open_frozen(), css(".guide .progress"))
  for kind in Kind.all {
    expect tab.texts(line) == ["Name a kind, and its trails show in color while the chamber runs."]
    trace_opening(tab, kind)
    tab.click(kind.title)
  }

  expect tab.texts(line) == ["You've named all five. Try a shower now."]
  reload(tab)
  expect tab.texts(line) == ["You've named all five. Try a shower now."]
}
