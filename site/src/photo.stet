// A frozen frame, and what can be measured in it. A trail's shape is taken from the droplets that
// still show, where they're now drawn, and never from the path that its particle really took.
import math { pi }
import shading { Vec2 }
import ./bench { Bench }
import ./chamber { Chamber }
import ./clues { Clues, clues_in }
import ./droplet { Droplet, Tick }
import ./gas
import ./reading { Curl, Reading }
import ./ruler { Arc }
import ./sides { Sides, sides_of }
import ./trail { Trail }

// A trail is measured in stretches of this many millimeters.
pub const stretch_length = 3

// A stretch shows if it has this many droplets in view that are at least this bright.
const fewest_droplets = 2
const least_brightness = 0.15

// It takes this many millimeters of trail, all in one piece, to show how it bends.
const shortest_piece = 15

// The middle of the droplets in one stretch. Stretches are numbered from the trail's start. A knot
// `is_past_cover` if a plate or a source hides some of the way from the knot before it.
pub data Knot { stretch: Int, at: Vec2, is_past_cover: Bool = false }

// The line down the middle of a trail, with a knot for each stretch that shows. `bench` is as it
// was when the frame was frozen.
pub data Spine { trail: Trail, knots: List<Knot>, bench: Bench = Bench() }

pub fn spines_in(chamber: Chamber) -> List<Spine> {
  claim are_all_that_shows(result, chamber)

  now = chamber.mist.now
  bright = chamber.mist.alcohol.droplets
    .filter(droplet => droplet.brightness(now) >= least_brightness)
    .group_by(droplet => droplet.trail)
  chamber.trails.map(trail => Spine {
    trail,
    knots: knots_of(bright.get(trail.id) else [], trail.length, chamber.bench, now),
    bench: chamber.bench,
  })
}

fn stretch_at(along: F32) -> Int { (along / stretch_length).floor().to_int_clamped(0, 9999) }

// Takes the bright droplets of one trail, which is `length` long.
fn knots_of(droplets: [Droplet], length: F32, bench: Bench, now: Tick) -> List<Knot> {
  claim mark_what_shows(result, droplets, bench, now)

  size = stretch_at(length) + 1
  var sums = List.filled(size, Vec2.zero()), counts = List.filled(size, 0)
  for done, droplet in droplets {
    invariant every stretch in 0..size {
      counts[stretch] == seen_in(stretch, droplets[..done], bench, now).size
        and identical(
          sums[stretch],
          sum_of_places(seen_in(stretch, droplets[..done], bench, now), now),
        )
    }

    invariant every stretch: Int {
      0 <= stretch < size or seen_in(stretch, droplets[..done], bench, now).size == 0
    }

    place = droplet.place(now)
    if not is_in_view(place, bench) { continue }
    sums[stretch_at(droplet.along)] += place
    counts[stretch_at(droplet.along)] += 1
  }

  var knots = List<Knot>()
  for stretch, count in counts {
    invariant every knot in knots { 0 <= knot.stretch < stretch }

    invariant every earlier in 0..stretch {
      middle_of(earlier, droplets, bench, now) is none
        or any knot in knots { knot.stretch == earlier }
    }

    invariant every k in 1..knots.size {
      knots[k - 1].stretch < knots[k].stretch
        and knots[k].is_past_cover == is_hidden_between(knots[k - 1].at, knots[k].at, bench)
    }

    if count < fewest_droplets { continue }
    at = sums[stretch] / F32(count)
    if not is_in_view(at, bench) { continue }
    is_past_cover = knots.last() is some(before) and is_hidden_between(before.at, at, bench)
    knots.push(Knot { stretch, at, is_past_cover })
  }

  knots
}

fn is_in_view(place: Vec2, bench: Bench) -> Bool { gas.contains(place) and not bench.hides(place) }

// A thin plate fits between one knot and the next, so this looks at several places on the way. Old
// knots stray apart, so those places are kept within a millimeter of each other.
fn is_hidden_between(from: Vec2, to: Vec2, bench: Bench) -> Bool {
  steps = (to - from).length().ceil().to_int_clamped(8, 999)
  for step in 1..steps {
    if bench.hides(from.mix(to, F32(step) / F32(steps))) { return true }
  }

  false
}

fn places_of(knots: [Knot]) -> List<Vec2> { knots.map(knot => knot.at) }

// It has no `arc` if the bend is unknown.
pub type Measurement {
  pub readonly trail: Trail,
  pub readonly knots: List<Knot>,
  pub readonly arc: Arc?,
  pub readonly reading: Reading,
  pub readonly clues: Clues,
  pub readonly sides: Sides?,
}
  // What winds through half a circle is never called straight.
  claim if ruler.winding(places_of(@knots)) >= pi { @reading.bend is not :wider_than(_) }
  // Specks and scraps have no radius, and no turning.
  claim show_15_mm_in_one_piece(@knots) or (@reading.bend == :unknown and @reading.curl is none)
  // But 15 mm in one piece is enough, and then a coil has a measured radius.
  claim (@reading.bend != :unknown) == show_a_bend(@knots)
  claim if show_a_bend(@knots) and ruler.winding(places_of(@knots)) >= pi {
    @reading.bend is :radius(_)
  }
  // The circle that's drawn is the one that's read.
  claim @reading.bend == (@arc?.bend() else :unknown)
  // The length is that of the lines that are inked, and no gap or plate counts toward it.
  claim @reading.length == ruler.millimeters(unbroken_length(@knots))
  // A trail is called whole just if it was traced from its start to its stop, with no break.
  claim @reading.is_whole == run_end_to_end(@knots, @trail)
  claim @reading.field == @trail.particle.field
  // The two sides of a plate are compared just when they should be, and the turning follows an
  // arrow.
  claim sides.are_the_sides(@sides, @knots, @clues.crossings, @reading.field)
  claim if @sides?.arrow is some(arrow) { @reading.curl == arrow.curl }
  // As one side of a longer trace, these knots would have just the radius that they have alone.
  claim sides.side_of(@knots, @reading.field)?.radius
    == if @reading.bend is :radius(_) { some(@reading.full_field_radius()) } else { none }

// Measures from one knot to another. It takes three to show a bend.
pub fn Spine.measure(self, first: Size, last: Int) -> Measurement? {
  claim (result is none) == (last - first < 2)
  claim if result is some(found) { found.is_part_of(self) }
  claim if result is some(found) {
    identical(found.trail, @trail) and identical(found.knots, @knots[first..last + 1])
  }

  if last - first < 2 { return none }
  knots = @knots[first..last + 1]
  arc = arc_through(knots)
  seen = clues_in(self, first, last)
  compared = sides_of(knots, seen.crossings, @trail.particle.field)
  if compared is not none {
    proof a_bend_in_the_first_part_shows(knots, seen.crossings[0].after)
  }

  reading = Reading {
    length: ruler.millimeters(visible_length(knots)),
    is_whole: @is_covered_by(knots),
    bend: arc?.bend() else :unknown,
    field: @trail.particle.field,
    curl: if arc is none { none } else { curl_along(knots, compared) },
  }

  Measurement { trail: @trail, knots, arc, reading, clues: seen, sides: compared }
}

// The arc by which these knots are measured, if enough of them shows in one piece.
pub fn arc_through(knots: [Knot]) -> Arc? {
  claim (result is not none) == show_a_bend(knots)
  claim result is none or show_15_mm_in_one_piece(knots)
  claim if result is some(arc) and ruler.winding(places_of(knots)) >= pi {
    arc.bend() is :radius(_)
  }

  if has_long_piece(knots) { ruler.arc_of(places_of(knots)) } else { none }
}

fn curl_along(knots: [Knot], compared: Sides?) -> Curl? {
  if compared?.arrow is some(arrow) { arrow.curl } else { ruler.curl_of(places_of(knots)) }
}

pub fn Spine.measure_all(self) -> Measurement? { @measure(0, @knots.size - 1) }

// The last stretch is left out, since it may be too short to have droplets.
fn Spine.is_covered_by(self, knots: [Knot]) -> Bool {
  claim result == run_end_to_end(knots, @trail)

  for stretch in 0..stretch_at(@trail.length) {
    knot = knots.get(stretch) else return false
    if knot.stretch != stretch or knot.is_past_cover { return false }
  }

  @trail.ran_its_course()
}

fn are_joined(knot: Knot, next: Knot) -> Bool {
  next.stretch == knot.stretch + 1 and not next.is_past_cover
}

// The lines from each knot to the next, leaving out the gaps where nothing shows.
pub fn segments(knots: [Knot]) -> List<(Vec2, Vec2)> {
  claim identical(result, unbroken_lines(knots))

  var found = List<(Vec2, Vec2)>()
  for k in 1..knots.size {
    if are_joined(knots[k - 1], knots[k]) { found.push((knots[k - 1].at, knots[k].at)) }
  }

  found
}

fn visible_length(knots: [Knot]) -> F32 {
  claim identical(result, unbroken_length(knots))

  segments(knots).sum(((from, to)) => (to - from).length())
}

fn has_long_piece(knots: [Knot]) -> Bool {
  claim if result { show_15_mm_in_one_piece(knots) }
  claim result == show_a_bend(knots)

  if knots.is_empty() { return false }
  var first = 0
  for last in 1..knots.size {
    invariant first == start_of_piece(knots, last - 1)
    invariant every earlier in 0..last { not ends_long_piece(knots, earlier) }
    invariant every k in first..last - 1 {
      knots[k + 1].stretch == knots[k].stretch + 1 and not knots[k + 1].is_past_cover
    }

    if not are_joined(knots[last - 1], knots[last]) { first = last }
    if is_long_enough(knots[first..last + 1]) { return true }
  }

  false
}

// Old knots stray apart, so a piece counts for no more than its stretches. Droplets are placed to a
// hundredth of a millimeter, and its length is judged no more finely.
fn is_long_enough(piece: [Knot]) -> Bool {
  piece.size * stretch_length >= shortest_piece and visible_length(piece) >= shortest_piece - 0.005
}

// ## What the claims mean
// These spell out their own limits, so that a slip in the code above can't change them too.

pub spec fn are_all_that_shows(spines: [Spine], chamber: Chamber) -> Bool {
  spines.size == chamber.trails.size and every k, spine in spines {
    identical(spine.trail, chamber.trails[k])
      and identical(spine.bench, chamber.bench)
      and spine.is_true_to(chamber)
  }
}

// Whether it's of a run of knots from one of these spines, with none left out, and has just the
// clues that they show.
pub spec fn Measurement.is_from(self, spines: [Spine]) -> Bool {
  any spine in spines { @is_part_of(spine) }
}

spec fn Measurement.is_part_of(self, spine: Spine) -> Bool {
  identical(@trail, spine.trail) and any first in 0..=spine.knots.size - @knots.size {
    identical(@knots, spine.knots[first..first + @knots.size])
      and @knots.size > 0
      and @clues.are_true_to(spine, first, first + @knots.size - 1)
  }
}

// Whether this is the line of just what shows of its trail.
spec fn Spine.is_true_to(self, chamber: Chamber) -> Bool {
  now = chamber.mist.now
  bright = chamber.mist.alcohol.droplets.filter(droplet => droplet.brightness(now) >= 0.15)
  mark_what_shows(@knots, bright.filter(droplet => droplet.trail == @trail.id), chamber.bench, now)
}

spec fn mark_what_shows(knots: [Knot], droplets: [Droplet], bench: Bench, now: Tick) -> Bool {
  none_is_made_up = every knot in knots {
    identical(middle_of(knot.stretch, droplets, bench, now), some(knot.at))
  }

  none_is_missing = every stretch: Int {
    middle_of(stretch, droplets, bench, now) is none
      or any knot in knots { knot.stretch == stretch }
  }

  none_is_made_up and none_is_missing and are_strung_in_order(knots, bench)
}

spec fn are_strung_in_order(knots: [Knot], bench: Bench) -> Bool {
  every k in 1..knots.size {
    knots[k - 1].stretch < knots[k].stretch
      and knots[k].is_past_cover == is_hidden_between(knots[k - 1].at, knots[k].at, bench)
  }
}

// This is none unless the stretch shows.
spec fn middle_of(stretch: Int, droplets: [Droplet], bench: Bench, now: Tick) -> Vec2? {
  seen = seen_in(stretch, droplets, bench, now)
  if seen.size < 2 { return none }
  middle = sum_of_places(seen, now) / F32(seen.size)
  if gas.contains(middle) and not bench.hides(middle) { middle } else { none }
}

spec fn seen_in(stretch: Int, droplets: [Droplet], bench: Bench, now: Tick) -> [Droplet] {
  droplets.filter(droplet => {
    place = droplet.place(now)
    stretch_at(droplet.along) == stretch and gas.contains(place) and not bench.hides(place)
  })
}

spec fn sum_of_places(droplets: [Droplet], now: Tick) -> Vec2 {
  last = droplets.last() else return Vec2.zero()
  sum_of_places(droplets[..droplets.size - 1], now) + last.place(now)
}

// Whether some run of these knots has no break, and is 15 mm long to the nearest hundredth.
pub spec fn show_15_mm_in_one_piece(knots: [Knot]) -> Bool {
  any last in 0..knots.size {
    any first in 0..=last {
      unbroken_length(knots[first..last + 1]) >= 14.995 and every k in first..last {
        knots[k + 1].stretch == knots[k].stretch + 1 and not knots[k + 1].is_past_cover
      }
    }
  }
}

// The same, for a run that goes back to a break and has at least five knots.
pub spec fn show_a_bend(knots: [Knot]) -> Bool {
  any last in 0..knots.size { ends_long_piece(knots, last) }
}

spec fn ends_long_piece(knots: [Knot], last: Int) -> Bool {
  require 0 <= last < knots.size

  first = start_of_piece(knots, last)
  last - first >= 4 and unbroken_length(knots[first..last + 1]) >= 14.995
}

spec fn start_of_piece(knots: [Knot], last: Int) -> Int {
  require 0 <= last < knots.size
  claim 0 <= result <= last

  if last == 0 or is_broken(knots[last - 1], knots[last]) { return last }
  start_of_piece(knots, last - 1)
}

// So a trace whose sides can be compared has a bend of its own, and can have a turning.
proof fn a_bend_in_the_first_part_shows(knots: [Knot], size: Int) {
  require 0 <= size <= knots.size
  claim if show_a_bend(knots[..size]) { show_a_bend(knots) }
}

spec fn is_broken(from: Knot, to: Knot) -> Bool {
  to.stretch != from.stretch + 1 or to.is_past_cover
}

spec fn unbroken_lines(knots: [Knot]) -> [(Vec2, Vec2)] {
  if knots.size < 2 { return [] }
  (from, to) = (knots[knots.size - 2], knots[knots.size - 1])
  earlier = unbroken_lines(knots[..knots.size - 1])
  if is_broken(from, to) { earlier } else { earlier + [(from.at, to.at)] }
}

spec fn unbroken_length(knots: [Knot]) -> F32 {
  unbroken_lines(knots).sum(((from, to)) => (to - from).length())
}

spec fn run_end_to_end(knots: [Knot], trail: Trail) -> Bool {
  trail.particle.range <= 0 and not trail.is_cut and every stretch in 0..stretch_at(trail.length) {
    stretch < knots.size and knots[stretch].stretch == stretch and not knots[stretch].is_past_cover
  }
}
