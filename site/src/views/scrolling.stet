// Keeps the page still while she traces, and then brings the notebook's figures into view. In a
// wide window the panel scrolls beside the picture, and in a tall one the whole page scrolls, with
// the picture at its top.
import page { Rect }
import ../lab

// The parts of the page that are measured and scrolled to. Each takes its id from here.
pub type Landmark = title | picture | notebook | figures | quiz | notice

// Each scroll goes only as far as it must, so the later ones win, and the earlier ones get what
// room is left.
const least_needed_first: List<Landmark> = [:title, :picture, :notebook, :quiz, :figures, :notice]

// A browser scrolls by whole pixels, so it may leave part of one out of sight.
const slack = 0.5

// During a stroke, this is how tall the notebook was as that began. If it shrank, a page that's
// scrolled to its end would slide under her pen.
pub var least_notebook_height = 0.0

live is_tracing = lab.pen is not none

fn box_of(landmark: Landmark) -> Rect? { page.rect(page.id_selector(landmark.name)) }

// A task runs before the page is redrawn, so this finds the notebook as the press found it.
task follow_stroke {
  restart on @is_tracing

  if @is_tracing {
    @least_notebook_height = box_of(:notebook)?.height else panic("the notebook is always there")
  } else {
    @least_notebook_height = 0.0
    show_notebook()
  }
}

// Shows the figures with what's under them, or just Quiz me's notice if nothing is traced.
pub action show_notebook() {
  restart if running

  await next_draw()
  last = box_of(:notice) else box_of(:quiz) else return
  first = box_of(:figures) else last
  picture = box_of(:picture) else panic("the picture is always there")
  (bottom, height) = (last.y + last.height, F64(Window.size().1))

  has_room = bottom - picture.y <= height
  top = if has_room { min(picture.y, first.y) } else { first.y }
  if top >= -slack and bottom <= height + slack { return }

  for landmark in least_needed_first { Window.scroll_into_view(landmark.name) }

  // The notebook's padding mustn't cost the picture its top.
  if has_room { Window.scroll_into_view(Landmark.picture.name) }
}
