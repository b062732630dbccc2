// Where a trail's line is broken, and what the pieces between those breaks show: its length,
// whether it's whole, and whether there's enough in one piece to measure its bend.
import math { pi }
import shading { Vec2 }
import ./photo { Knot, places_of, stretch_at, stretch_length }
import ./ruler { Arc }
import ./trail { Trail }

// It takes this many millimeters of trail, all in one piece, to show how it bends.
const shortest_piece = 15

fn are_joined(knot: Knot, next: Knot) -> Bool {
  next.stretch == knot.stretch + 1 and not next.is_past_cover
}

// The lines from each knot to the next, leaving out the gaps where nothing shows.
pub fn segments(knots: [Knot]) -> List<(Vec2, Vec2)> {
  claim identical(result, unbroken_lines(knots))

  var found = List<(Vec2, Vec2)>()
  for k in 1..knots.size {
    if are_joined(knots[k - 1], knots[k]) { found.push((knots[k - 1].at, knots[k].at)) }
  }

  found
}

pub fn visible_length(knots: [Knot]) -> F32 {
  claim identical(result, unbroken_length(knots))

  segments(knots).sum(((from, to)) => (to - from).length())
}

// The last stretch is left out, since it may be too short to have droplets.
pub fn is_whole(knots: [Knot], trail: Trail) -> Bool {
  claim result == run_end_to_end(knots, trail)

  for stretch in 0..stretch_at(trail.length) {
    knot = knots.get(stretch) else return false
    if knot.stretch != stretch or knot.is_past_cover { return false }
  }

  trail.ran_its_course()
}

// The arc by which these knots are measured, if enough of them shows in one piece.
pub fn arc_through(knots: [Knot]) -> Arc? {
  claim (result is not none) == show_a_bend(knots)
  claim if result is some(arc) and ruler.winding(places_of(knots)) >= pi {
    arc.bend() is :radius(_)
  }

  if has_long_piece(knots) { ruler.arc_of(places_of(knots)) } else { none }
}

fn has_long_piece(knots: [Knot]) -> Bool {
  claim result == show_a_bend(knots)

  // This follows from the claim above. The proof that a Measurement takes 15 mm needs it as a step.
  claim if result { show_15_mm_in_one_piece(knots) }

  if knots.is_empty() { return false }
  var first = 0
  for last in 1..knots.size {
    invariant first == start_of_piece(knots, last - 1)

    // No piece so far was long enough, or it would have returned.
    invariant every earlier in 0..last { not ends_long_piece(knots, earlier) }
    invariant every k in first..last - 1 {
      knots[k + 1].stretch == knots[k].stretch + 1 and not knots[k + 1].is_past_cover
    }

    if not are_joined(knots[last - 1], knots[last]) { first = last }
    if is_long_enough(knots[first..last + 1]) { return true }
  }

  false
}

// Old knots stray apart, so a piece counts for no more than its stretches. Droplets are placed to a
// hundredth of a millimeter, and its length is judged no more finely.
fn is_long_enough(piece: [Knot]) -> Bool {
  piece.size * stretch_length >= shortest_piece and visible_length(piece) >= shortest_piece - 0.005
}

// ## What the claims mean
// These spell out their own limits, so that a slip in the code above can't change them too.

spec fn is_broken(from: Knot, to: Knot) -> Bool {
  to.stretch != from.stretch + 1 or to.is_past_cover
}

spec fn unbroken_lines(knots: [Knot]) -> [(Vec2, Vec2)] {
  if knots.size < 2 { return [] }
  (from, to) = (knots[knots.size - 2], knots[knots.size - 1])
  earlier = unbroken_lines(knots[..knots.size - 1])
  if is_broken(from, to) { earlier } else { earlier + [(from.at, to.at)] }
}

pub spec fn unbroken_length(knots: [Knot]) -> F32 {
  unbroken_lines(knots).sum(((from, to)) => (to - from).length())
}

pub spec fn run_end_to_end(knots: [Knot], trail: Trail) -> Bool {
  trail.particle.range <= 0 and not trail.is_cut and every stretch in 0..stretch_at(trail.length) {
    stretch < knots.size and knots[stretch].stretch == stretch and not knots[stretch].is_past_cover
  }
}

// Whether some run of these knots has no break, and is 15 mm long to the nearest hundredth.
pub spec fn show_15_mm_in_one_piece(knots: [Knot]) -> Bool {
  any last in 0..knots.size {
    any first in 0..=last {
      unbroken_length(knots[first..last + 1]) >= 14.995 and every k in first..last {
        knots[k + 1].stretch == knots[k].stretch + 1 and not knots[k + 1].is_past_cover
      }
    }
  }
}

// The same, for a run that goes back to a break and has at least five knots.
pub spec fn show_a_bend(knots: [Knot]) -> Bool {
  any last in 0..knots.size { ends_long_piece(knots, last) }
}

spec fn ends_long_piece(knots: [Knot], last: Int) -> Bool {
  require 0 <= last < knots.size

  first = start_of_piece(knots, last)
  last - first >= 4 and unbroken_length(knots[first..last + 1]) >= 14.995
}

spec fn start_of_piece(knots: [Knot], last: Int) -> Int {
  require 0 <= last < knots.size
  claim 0 <= result <= last

  if last == 0 or is_broken(knots[last - 1], knots[last]) { return last }
  start_of_piece(knots, last - 1)
}

// So a trace whose sides can be compared has a bend of its own, and can have a turning.
pub proof fn a_bend_in_the_first_part_shows(knots: [Knot], size: Int) {
  require 0 <= size <= knots.size
  claim if show_a_bend(knots[..size]) { show_a_bend(knots) }
}
