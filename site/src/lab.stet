// The page's state, and all that the visitor can do to it.
import ./chamber { Chamber }

pub var chamber = Chamber.opening(Random.below(1_000_000_000))

// This is counted four times a second, since figures that change on every frame can't be read.
pub var tally = @chamber.mist.alcohol.tally()

pub fn tick() {
  @chamber.tick()
  if @chamber.mist.now % 15 == 0 { @tally = @chamber.mist.alcohol.tally() }
}
