// The page's state, and all that the visitor can do to it.
import shading { Vec2 }
import ./chamber { Chamber }
import ./dial
import ./reading { Field }

// What the pointer has hold of.
type Grip = knob

pub var chamber = Chamber.opening(Random.below(1_000_000_000))

// This is counted four times a second, since figures that change on every frame can't be read.
pub var tally = @chamber.mist.alcohol.tally()

pub live field = @chamber.field

var grip: Grip? = none

pub fn tick() {
  @chamber.tick()
  if @chamber.mist.now % 15 == 0 { @tally = @chamber.mist.alcohol.tally() }
}

pub fn set_field(wanted: Field) { @chamber.field = wanted }

// ## The pointer

pub fn press(at: Vec2) {
  if dial.is_under(at) {
    @grip = :knob
    set_field(dial.field_toward(at))
  }
}

pub fn move(to: Vec2) {
  held = @grip else return
  match held {
    :knob => set_field(dial.drag(@field, to))
  }
}

pub fn release() { @grip = none }
