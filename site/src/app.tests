import test_tabs { BrowserTab, css, open_tab }
import ./helpers/visitor {
  Color, amounts, brightest, color, drag, in_droplets, open_chamber, open_frozen, point_at, redraw,
  skip, tap, trace_opening,
}

with test_tabs

test "the first picture has a trail of each kind, in vapor, over a pool" {
  set_time_limit(8m)
  tab = open_chamber()
  redraw(tab)
  expect brightest(tab, 50, 109, 120).g > 130                               // The electron.
  expect brightest(tab, 260, 150, 162).g > 130                              // The positron.
  expect brightest(tab, 139, 24, 38).g > 130                                // The muon.
  expect brightest(tab, 200, 36, 44).g > 200                                // The proton.
  expect color(tab, 110, 148.5).g > 200 and color(tab, 110, 150.5).g > 200  // The alpha is thick.

  // The soft layer of mist lies on the trail, and not beside it.
  expect brightest(tab, 185, 54, 60).g < 100

  vapor = color(tab, 110, 168)
  expect 35 < vapor.b < 100 and vapor.r < 40
  pool = color(tab, 60, 185)
  expect pool.g > 50 and pool.g > pool.r * 2 and pool.b < pool.g + 20
}

test "a trail sinks, and then fades away" {
  set_time_limit(8m)
  tab = open_chamber()
  skip(tab, 2s)
  redraw(tab)
  expect color(tab, 110, 148).g < 130 and color(tab, 110, 154).g > 180
  skip(tab, 6s)
  redraw(tab)
  expect brightest(tab, 110, 150, 175).g < 130
}

test "the three amounts that the page shows add up to a million" {
  set_time_limit(8m)
  tab = open_chamber()
  for _ in 0..3 {
    numbers = amounts(tab).filter_map(text => text.replace(",", "").to_int())
    [vapor, droplets, pool, total] = numbers else panic("there should be four amounts")
    expect vapor > pool > droplets > 0
    expect vapor + droplets + pool == 1_000_000 and total == 1_000_000
    skip(tab, 500ms)
  }
}

test "the knob and the slider both turn the magnet" {
  set_time_limit(8m)
  tab = open_chamber()
  redraw(tab)
  expect tab.is_visible("Magnet 80% toward you")
  expect color(tab, 39, 221.5).r > 200 and color(tab, 8.5, 221.5).g < 70      // The knob's lights.
  expect color(tab, 29.8, 222.6).b > 200 and color(tab, 18.2, 222.6).b < 120  // Its needle.
  coil = color(tab, 110, 26.5)

  drag(tab, [(30, 215), (24, 210), (12, 221)])
  redraw(tab)
  expect tab.is_visible("Magnet 70% away from you") and tab.value("Magnet") == "-70"
  expect color(tab, 39, 221.5).r < 70 and color(tab, 8.5, 221.5).g > 200
  expect color(tab, 110, 26.5).r < coil.r

  tab.type("Magnet", "0")
  expect tab.is_visible("Magnet off")
}

test "a plate is dragged into the box, turned, and put back" {
  set_time_limit(8m)
  tab = open_chamber()
  drag(tab, [(112, 222), (150, 100)])
  redraw(tab)
  expect is_copper(color(tab, 190, 100)) and not is_copper(color(tab, 112, 222))

  drag(tab, [(203, 100), (150, 170)])
  redraw(tab)
  expect is_copper(color(tab, 150, 60)) and not is_copper(color(tab, 190, 100))

  drag(tab, [(150, 100), (250, 230)])
  redraw(tab)
  expect is_copper(color(tab, 112, 222)) and not is_copper(color(tab, 150, 60))
}

fn is_copper(seen: Color) -> Bool { seen.r > 130 and seen.r > seen.b * 2 }

test "a source is dragged into the box, and goes back to the bench if it's let go over the pool" {
  set_time_limit(8m)
  tab = open_chamber()
  drag(tab, [(243, 208), (200, 80)])
  redraw(tab)
  expect is_americium(color(tab, 200, 77.5)) and color(tab, 243, 205.5).r < 40

  drag(tab, [(200, 80), (200, 186)])
  redraw(tab)
  expect is_americium(color(tab, 243, 205.5))
  expect not is_americium(color(tab, 200, 77.5)) and not is_americium(color(tab, 200, 183.5))
}

fn is_americium(seen: Color) -> Bool { seen.r > 200 and seen.b < 100 }

test "a frozen frame is drawn as a print, and a traced trail is inked" {
  set_time_limit(8m)
  tab = open_frozen()
  trace_opening(tab, :alpha)
  skip(tab, 300ms)
  redraw(tab)
  paper = color(tab, 113, 168)
  expect paper.r > paper.b

  across = List.filled_by(8, k => color(tab, 100, 147.5 + F64(k) / 2.0))
  expect across.any(seen => seen.r > 240 and seen.b < 130)
  apex = color(tab, 112.4, 149.7)
  expect apex.b > 240 and apex.r < 130
}

test "a shower fills the box with droplets" {
  set_time_limit(8m)
  tab = open_chamber()
  before = in_droplets(tab)
  tab.click("Shower")
  skip(tab, 500ms)
  expect in_droplets(tab) > before + 15_000 and tab.is_disabled("Shower")
}

test "pressing the glass makes fog, which leaves a dark patch" {
  set_time_limit(8m)
  tab = open_chamber()
  redraw(tab)
  before = color(tab, 20, 20)

  point_at(tab, 20, 20)
  tab.pointer_down()
  skip(tab, 1s)
  tab.pointer_up()
  redraw(tab)
  expect color(tab, 20, 20).b > before.b + 40

  skip(tab, 3s)
  redraw(tab)
  expect color(tab, 20, 20).b < before.b - 30
}

test "a kind that has been named is replayed in its color, and keeps it" {
  set_time_limit(8m)
  tab = open_frozen()
  trace_opening(tab, :muon)
  tab.click("Muon")
  redraw(tab)
  replayed = List.filled_by(12, k => color(tab, 137.0 + F64(k) / 2.0, 33))
  expect replayed.any(seen => seen.g == 255 and seen.r < 160)

  tab.click("Resume")
  skip(tab, 200ms)
  redraw(tab)
  (muon, alpha) = (brightest(tab, 139, 24, 38), color(tab, 110, 150.5))
  expect muon.g > muon.r + 30 and muon.g > muon.b + 30
  expect alpha.b >= alpha.g >= alpha.r > 200
}

// The colors on a line down through each of the opening's muon, proton and alpha.
fn across_heavy_trails(tab: BrowserTab) -> List<Color> {
  redraw(tab)
  [(139.0, 28.0), (200.0, 36.0), (110.0, 145.0)].flat_map(((x, top)) => {
    List.filled_by(9, k => color(tab, x, top + F64(k)))
  })
}

test "a frozen frame doesn't show which kinds have been named, by their color or their brightness" {
  set_time_limit(8m)
  tab = open_frozen()
  skip(tab, 1s)
  unnamed = across_heavy_trails(tab)
  expect unnamed.chunks(9).all(line => line.any(seen => seen.g > 130))
  expect unnamed.all(seen => seen.r >= seen.g >= seen.b)

  trace_opening(tab, :muon)
  tab.click("Muon")
  trace_opening(tab, :proton)
  tab.click("Proton")
  trace_opening(tab, :alpha)
  tab.click("Alpha")
  expect tab.is_visible("3 of 3 right")

  // A tap on empty vapor clears the ink.
  tap(tab, 10, 170)
  expect across_heavy_trails(tab) == unnamed
}

test "a named kind's color is gone within half a second of freezing" {
  set_time_limit(8m)
  tab = open_frozen()
  trace_opening(tab, :muon)
  tab.click("Muon")
  tab.click("Resume")
  skip(tab, 200ms)
  redraw(tab)
  running = brightest(tab, 139, 24, 38)
  expect running.g > running.r + 30

  tab.click("Freeze")
  skip(tab, 300ms)
  redraw(tab)
  frozen = brightest(tab, 139, 24, 38)
  expect frozen.r >= frozen.g >= frozen.b > 100
}

test "the chamber is drawn again after the GPU is lost" {
  set_time_limit(8m)
  tab = open_chamber()
  tab.lose_gpu(missing_for: 1s)
  skip(tab, 2100ms)
  redraw(tab)
  expect brightest(tab, 110, 147, 153).g > 200
}

test "a browser that has no GPU is told so" {
  tab = open_tab("/")
  expect tab.is_visible("This page needs a browser that has WebGPU.")
}

test "a small phone that's held sideways shows the bench and the buttons" {
  set_time_limit(3m)
  tab = open_tab("/")
  tab.resize(640, 360)
  for box in [tab.bounding_box(css("canvas")), tab.bounding_box("Freeze")] {
    expect box.y + box.height <= 360
  }
}

// A finger on the picture traces or carries, so it needs some other place to scroll from.
test "a window of any shape shows the whole picture, and leaves room to scroll to the rest" {
  set_time_limit(3m)
  tab = open_tab("/")
  sides = [320, 360, 568, 640, 641, 844, 1280]
  for (width, height) in sides.flat_map(one => sides.map(other => (one, other))) {
    tab.resize(width, height)
    picture = tab.bounding_box(css("canvas"))
    (spare_width, spare_height) = (F64(width) - picture.width, F64(height) - picture.height)
    expect picture.x == 0 and picture.y == 0 and min(spare_width, spare_height) >= 0
    expect max(spare_width, spare_height) >= 60 and min(picture.width, picture.height) >= 250
    expect not tab.overflows_horizontally(css("html, aside"))
  }
}
