// The page's state, and all that the visitor can do to it.
import shading { Vec2 }
import ./bench { Hold, Tool }
import ./chamber { Chamber }
import ./dial
import ./reading { Field }

// What the pointer has hold of.
type Grip = knob | piece(Tool, Hold)

pub var chamber = Chamber.opening(Random.below(1_000_000_000))

// This is counted four times a second, since figures that change on every frame can't be read.
pub var tally = @chamber.mist.alcohol.tally()

pub live field = @chamber.field

var grip: Grip? = none

// Whether the pointer is over something that it could take hold of.
pub var can_grab = false

pub fn tick() {
  @chamber.tick()
  if @chamber.mist.now % 15 == 0 { @tally = @chamber.mist.alcohol.tally() }
}

pub fn set_field(wanted: Field) { @chamber.field = wanted }

// ## The pointer

fn grip_at(at: Vec2) -> Grip? {
  if dial.is_under(at) { return :knob }
  (tool, hold) = try @chamber.bench.grab(at)
  :piece(tool, hold)
}

pub fn press(at: Vec2) {
  release()
  @grip = grip_at(at)
  if @grip == :knob { set_field(dial.field_toward(at)) }
}

pub fn move(to: Vec2) {
  match @grip {
    none => @can_grab = grip_at(to) is not none
    some(:knob) => set_field(dial.drag(@field, to))
    some(:piece(tool, hold)) => @chamber.bench.drag(tool, hold, to)
  }
}

pub fn release() {
  @grip = none
  @chamber.bench.tidy()
}
