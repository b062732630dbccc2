// Brings the notebook's figures into view, and keeps the page still while she traces. In a wide
// window the panel scrolls beside the picture, and in a tall one the whole page scrolls, with the
// picture at its top.
import page
import ../lab

// A browser scrolls by whole pixels, so it may leave part of one out of sight.
const slack = 0.5

// How tall the notebook was when her stroke began. If it shrank, a page that's scrolled to its end
// would slide under her pen.
pub var height_at_press = 0.0

pub fn note_press() {
  if lab.pen is none and page.rect("#notebook") is some(box) { @height_at_press = box.height }
}

// Shows the figures with what's under them, or just Quiz me's notice if nothing is traced.
pub fn show_notebook() {
  last = page.rect("#notice") else page.rect("#quiz") else return
  first = page.rect("#figures") else last
  picture = page.rect("#picture") else panic("the picture is always there")
  (bottom, height) = (last.y + last.height, F64(Window.size().1))

  has_room = bottom - picture.y <= height
  top = if has_room { min(picture.y, first.y) } else { first.y }
  if top >= -slack and bottom <= height + slack { return }

  // Each goes only as far as it must, so the later ones win, and the earlier get what room is left.
  for id in ["title", "picture", "notebook", "quiz", "figures", "notice"] {
    Window.scroll_into_view(id)
  }

  // The notebook's padding mustn't cost the picture its top.
  if has_room { Window.scroll_into_view("picture") }
}
