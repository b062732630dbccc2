// Helpers for the page's tests, which take places in the chamber's millimeters.
import test_tabs { BrowserTab, css, open_blank_tab, wait }
import ../kinds { Kind, Millimeters }
import ../reading { Reading }

// In this window a millimeter is two pixels.
pub fn open_chamber() -> BrowserTab {
  tab = open_blank_tab()
  tab.add_gpu()
  tab.resize(1026, 524)
  tab.visit("/")
  tab.set_gpu_drawing(false)
  wait(17ms)
  tab
}

pub fn open_frozen() -> BrowserTab {
  tab = open_chamber()
  tab.click("Freeze")
  tab
}

pub fn reload(tab: BrowserTab) {
  tab.reload()
  tab.set_gpu_drawing(false)
  wait(17ms)
}

// The picture shows 328 by 262 millimeters in any window, and has (150, 117) at its middle. This
// doesn't ask the page's own camera, so that a slip in that can't move both.
fn pixels(tab: BrowserTab, x: F64, y: F64) -> (F64, F64) {
  picture = tab.bounding_box(css("canvas"))
  scale = min(picture.width / 328.0, picture.height / 262.0)
  (picture.width / 2.0 + (x - 150.0) * scale, picture.height / 2.0 + (y - 117.0) * scale)
}

// Lets time pass at a low frame rate, which is quicker.
pub fn skip(tab: BrowserTab, time: Duration) {
  tab.set_frame_rate(10)
  wait(time)
  tab.set_frame_rate(60)
  wait(100ms)
}

// Drawing is slow in a test, so the picture is only brought up to date by this.
pub fn redraw(tab: BrowserTab) {
  tab.set_gpu_drawing(true)
  wait(34ms)
  tab.set_gpu_drawing(false)
}

pub data Color { r: Int, g: Int, b: Int }

pub fn color(tab: BrowserTab, x: F64, y: F64) -> Color {
  (across, down) = pixels(tab, x, y)
  seen = tab.color_at(css("canvas"), across, down)
  Color { r: seen.r, g: seen.g, b: seen.b }
}

// The brightest color on a line down the picture.
pub fn brightest(tab: BrowserTab, x: F64, top: Int, bottom: Int) -> Color {
  colors = List.filled_by((bottom - top) * 2, k => color(tab, x, F64(top) + F64(k) / 2.0))
  colors.max_by(seen => seen.r + seen.g + seen.b) else panic("the line is empty")
}

pub fn point_at(tab: BrowserTab, x: F64, y: F64) {
  (across, down) = pixels(tab, x, y)
  tab.point_at(css("canvas"), across, down)
}

// Presses at the first place, moves through the rest, and lets go.
pub fn drag(tab: BrowserTab, places: [(F64, F64)]) {
  for index, place in places {
    point_at(tab, place.0, place.1)
    if index == 0 { tab.pointer_down() }
  }

  tab.pointer_up()
}

pub fn tap(tab: BrowserTab, x: F64, y: F64) { drag(tab, [(x, y)]) }

// A stroke along each of the five trails that the page opens with.
pub table opening_stroke(kind: Kind) -> List<(F64, F64)> {
  :electron => [(30, 108), (56, 114), (85, 103), (101, 76)]
  :positron => [(280, 146), (256, 155), (236, 148), (223, 125), (232, 104)]
  :muon     => [(131, 3), (180, 160)]
  :proton   => [(170, 60), (200, 40), (235, 26), (270, 20)]
  :alpha    => [(90, 150), (136, 150)]
}

pub fn trace_opening(tab: BrowserTab, kind: Kind) { drag(tab, opening_stroke(kind)) }

pub fn touch(tab: BrowserTab, finger: Int, x: F64, y: F64) {
  (across, down) = pixels(tab, x, y)
  tab.finger_down(css("canvas"), across, down, finger: finger)
}

pub fn slide(tab: BrowserTab, finger: Int, x: F64, y: F64) {
  (across, down) = pixels(tab, x, y)
  tab.finger_move(css("canvas"), across, down, finger: finger)
}

// Whether every match is wholly inside a window of this height.
pub fn is_in_view(tab: BrowserTab, target: Str, height: Int) -> Bool {
  tab.bounding_boxes(target).all(box => box.y >= 0 and box.y + box.height <= F64(height))
}

// The vapor, the droplets, the pool and their sum, as the page shows them.
pub fn amounts(tab: BrowserTab) -> List<Text> { tab.texts(css(".ledger dd")) }

pub fn in_droplets(tab: BrowserTab) -> Int {
  tab.texts(css(".droplets dd"))[0].replace(",", "").to_int() else panic("it isn't a number")
}

fn first_number(words: Str) -> Millimeters {
  words.words().list().filter_map(word => Millimeters.of(try word.to_int()))[0]
}

// Holds the notebook's figures up to the guide, with the magnet toward her.
pub fn right_answer(tab: BrowserTab) -> Kind {
  [length, radius, turning, ..] = tab.texts(css(".figures dd")) else panic("there are too few")
  size = first_number(radius)
  seen = Reading {
    length: first_number(length),
    is_whole: length.ends_with("end to end"),
    bend: if radius.starts_with("over") { :wider_than(size) } else { :radius(size) },
    field: 100,
    curl: reading.Curl.from_name(turning.cut(' ').0),
  }

  listed = tab.texts(css(".choices button"))
  [only] = Kind.all.filter(kind => listed.has(kind.title) and seen.fits(kind))
    else panic("just one listed answer should fit")
  only
}
