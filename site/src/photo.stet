// A frozen frame, and what can be measured in it. A trail's shape is taken from the droplets that
// still show, where they're now drawn, and never from the path that its particle really took.
import math { pi }
import shading { Vec2 }
import ./bench { Bench }
import ./chamber { Chamber }
import ./droplet { Droplet, Tick }
import ./gas
import ./reading { Reading }
import ./ruler { Arc }
import ./trail { Trail }

// A trail is measured in stretches of this many millimeters.
const stretch_length = 3

// A stretch shows if it has this many droplets that are at least this bright.
const fewest_droplets = 2
const least_brightness = 0.15

// The middle of the droplets in one stretch. Stretches are numbered from the trail's start.
pub data Knot { stretch: Int, at: Vec2 }

// The line down the middle of a trail, with a knot for each stretch that shows.
pub data Spine { trail: Trail, knots: List<Knot> }

pub fn spines_in(chamber: Chamber) -> List<Spine> {
  now = chamber.mist.now
  bright =
    chamber.mist.alcohol.droplets.filter(droplet => droplet.brightness(now) >= least_brightness)
  chamber.trails.map(trail => spine_of(trail, bright, chamber.bench, now))
}

fn stretch_at(along: F32) -> Int { (along / stretch_length).floor().to_int_clamped(0, 9999) }

fn spine_of(trail: Trail, droplets: [Droplet], bench: Bench, now: Tick) -> Spine {
  size = stretch_at(trail.length) + 1
  var sums = List.filled(size, Vec2.zero()), counts = List.filled(size, 0)
  for droplet in droplets {
    if droplet.trail != trail.id { continue }
    sums[stretch_at(droplet.along)] += droplet.place(now)
    counts[stretch_at(droplet.along)] += 1
  }

  var knots = List<Knot>()
  for stretch, count in counts {
    if count >= fewest_droplets { knots.push(Knot { stretch, at: sums[stretch] / F32(count) }) }
  }

  Spine { trail, knots: knots.filter(knot => gas.contains(knot.at) and not bench.hides(knot.at)) }
}

fn places_of(knots: [Knot]) -> List<Vec2> { knots.map(knot => knot.at) }

pub type Measurement {
  pub readonly trail: Trail,
  pub readonly knots: List<Knot>,
  pub readonly arc: Arc,
  pub readonly reading: Reading,
}
  // What winds through half a circle is never called straight.
  claim if ruler.winding(places_of(@knots)) >= pi { @reading.bend is not :wider_than(_) }

// Measures from one knot to another. It takes three to show a bend.
pub fn Spine.measure(self, first: Size, last: Int) -> Measurement? {
  if last - first < 2 { return none }
  knots = @knots[first..last + 1]
  points = places_of(knots)
  arc = ruler.arc_of(points)
  reading = Reading {
    length: ruler.millimeters(visible_length(knots)),
    is_whole: @is_covered_by(knots),
    bend: arc.bend(),
    field: @trail.particle.field,
    curl: ruler.curl_of(points),
  }

  Measurement { trail: @trail, knots, arc, reading }
}

pub fn Spine.measure_all(self) -> Measurement? { @measure(0, @knots.size - 1) }

// The last stretch is left out, since it may be too short to have droplets.
fn Spine.is_covered_by(self, knots: [Knot]) -> Bool {
  last = stretch_at(@trail.length)
  @trail.ran_its_course() and knots.count(knot => knot.stretch < last) == last
}

// The lines from each knot to the next, leaving out the gaps where nothing shows.
pub fn segments(knots: [Knot]) -> List<(Vec2, Vec2)> {
  var found = List<(Vec2, Vec2)>()
  for k in 1..knots.size {
    if knots[k].stretch == knots[k - 1].stretch + 1 { found.push((knots[k - 1].at, knots[k].at)) }
  }

  found
}

fn visible_length(knots: [Knot]) -> F32 { segments(knots).sum(((from, to)) => (to - from).length()) }

// Whether some run of these knots has no gap, and is 15 mm long to the nearest hundredth.
pub spec fn show_15_mm_in_one_piece(knots: [Knot]) -> Bool {
  any last in 0..knots.size {
    any first in 0..=last {
      visible_length(knots[first..last + 1]) >= 14.995
        and every k in first..last { knots[k + 1].stretch == knots[k].stretch + 1 }
    }
  }
}
