// Helpers for the page's tests, which take places in the chamber's millimeters.
import test_tabs { BrowserTab, css, open_blank_tab, wait }
import ./kinds { Kind, Millimeters }
import ./reading { Reading }

// In this window a millimeter is two pixels, and the gas begins 28 pixels from each edge.
pub fn open_chamber() -> BrowserTab {
  tab = open_blank_tab()
  tab.add_gpu()
  tab.resize(1026, 524)
  tab.visit("/")
  tab.set_gpu_drawing(false)
  wait(17ms)
  tab
}

pub fn reload(tab: BrowserTab) {
  tab.reload()
  tab.set_gpu_drawing(false)
  wait(17ms)
}

fn pixels(millimeters: F64) -> F64 { millimeters * 2.0 + 28.0 }

// Lets time pass at a low frame rate, which is quicker.
pub fn skip(tab: BrowserTab, time: Duration) {
  tab.set_frame_rate(10)
  wait(time)
  tab.set_frame_rate(60)
  wait(100ms)
}

// Drawing is slow in a test, so the picture is only brought up to date by this.
pub fn redraw(tab: BrowserTab) {
  tab.set_gpu_drawing(true)
  wait(34ms)
  tab.set_gpu_drawing(false)
}

pub data Color { r: Int, g: Int, b: Int }

pub fn color(tab: BrowserTab, x: F64, y: F64) -> Color {
  seen = tab.color_at(css("canvas"), pixels(x), pixels(y))
  Color { r: seen.r, g: seen.g, b: seen.b }
}

// The brightest color on a line down the picture.
pub fn brightest(tab: BrowserTab, x: F64, top: Int, bottom: Int) -> Color {
  colors = List.filled_by((bottom - top) * 2, k => color(tab, x, F64(top) + F64(k) / 2.0))
  colors.max_by(seen => seen.r + seen.g + seen.b) else panic("the line is empty")
}

pub fn point_at(tab: BrowserTab, x: F64, y: F64) {
  tab.point_at(css("canvas"), pixels(x), pixels(y))
}

// Presses at the first place, moves through the rest, and lets go.
pub fn drag(tab: BrowserTab, places: [(F64, F64)]) {
  for index, place in places {
    point_at(tab, place.0, place.1)
    if index == 0 { tab.pointer_down() }
  }

  tab.pointer_up()
}

pub fn touch(tab: BrowserTab, finger: Int, x: F64, y: F64) {
  tab.finger_down(css("canvas"), pixels(x), pixels(y), finger: finger)
}

pub fn slide(tab: BrowserTab, finger: Int, x: F64, y: F64) {
  tab.finger_move(css("canvas"), pixels(x), pixels(y), finger: finger)
}

// Whether every match is wholly inside a window of this height.
pub fn is_in_view(tab: BrowserTab, target: Str, height: Int) -> Bool {
  tab.bounding_boxes(target).all(box => box.y >= 0 and box.y + box.height <= F64(height))
}

fn first_number(words: Str) -> Millimeters {
  words.words().list().filter_map(word => Millimeters.of(try word.to_int()))[0]
}

// Holds the notebook's figures up to the guide, with the magnet toward her.
pub fn right_answer(tab: BrowserTab) -> Kind {
  [length, radius, turning, ..] = tab.texts(css(".figures dd")) else panic("there are too few")
  size = first_number(radius)
  seen = Reading {
    length: first_number(length),
    is_whole: length.ends_with("end to end"),
    bend: if radius.starts_with("over") { :wider_than(size) } else { :radius(size) },
    field: 100,
    curl: reading.Curl.from_name(turning.cut(' ').0),
  }

  listed = tab.texts(css(".choices button"))
  [only] = Kind.all.filter(kind => listed.has(kind.title) and seen.fits(kind))
    else panic("just one listed answer should fit")
  only
}
