// Puts together all that can be measured of one traced part of a trail.
import math { pi }
import ./breaks { run_end_to_end, show_15_mm_in_one_piece, show_a_bend, unbroken_length }
import ./clues { Clues, clues_in }
import ./photo { Knot, Spine, places_of }
import ./reading { Curl, Reading }
import ./ruler { Arc }
import ./sides { Sides, sides_of }
import ./trail { Trail }

// It has no `arc` if the bend is unknown.
pub type Measurement {
  pub readonly trail: Trail,
  pub readonly knots: List<Knot>,
  pub readonly arc: Arc?,
  pub readonly reading: Reading,
  pub readonly clues: Clues,
  pub readonly sides: Sides?,
}
  // Specks and scraps have no radius, and no turning.
  claim show_15_mm_in_one_piece(@knots) or (@reading.bend == :unknown and @reading.curl is none)
  // But 15 mm in one piece is enough, and then a coil has a measured radius. So what winds through
  // half a circle is never called straight.
  claim (@reading.bend != :unknown) == show_a_bend(@knots)
  claim if show_a_bend(@knots) and ruler.winding(places_of(@knots)) >= pi {
    @reading.bend is :radius(_)
  }
  // The circle that's drawn is the one that's read.
  claim @reading.bend == (@arc?.bend() else :unknown)
  // The length is that of the lines that are inked, and no gap or plate counts toward it.
  claim @reading.length == ruler.millimeters(unbroken_length(@knots))
  // A trail is called whole just if it was traced from its start to its stop, with no break.
  claim @reading.is_whole == run_end_to_end(@knots, @trail)
  claim @reading.field == @trail.particle.field
  // The two sides of a plate are compared just when they should be, and the turning follows an
  // arrow.
  claim sides.are_the_sides(@sides, @knots, @clues.crossings, @reading.field)
  claim if @sides?.arrow is some(arrow) { @reading.curl == arrow.curl }
  // As one side of a longer trace, these knots would have just the radius that they have alone.
  claim sides.side_of(@knots, @reading.field)?.radius
    == if @reading.bend is :radius(_) { some(@reading.full_field_radius()) } else { none }

// Measures from one knot to another. It takes three to show a bend.
pub fn measure(spine: Spine, first: Size, last: Int) -> Measurement? {
  claim (result is none) == (last - first < 2)
  claim if result is some(found) { found.is_part_of(spine) }
  claim if result is some(found) {
    identical(found.trail, spine.trail) and identical(found.knots, spine.knots[first..last + 1])
  }

  if last - first < 2 { return none }
  knots = spine.knots[first..last + 1]
  arc = breaks.arc_through(knots)
  seen = clues_in(spine, first, last)
  compared = sides_of(knots, seen.crossings, spine.trail.particle.field)
  if compared is not none {
    proof breaks.a_bend_in_the_first_part_shows(knots, seen.crossings[0].after)
  }

  reading = Reading {
    length: ruler.millimeters(breaks.visible_length(knots)),
    is_whole: breaks.is_whole(knots, spine.trail),
    bend: arc?.bend() else :unknown,
    field: spine.trail.particle.field,
    curl: if arc is none { none } else { curl_along(knots, compared) },
  }

  Measurement { trail: spine.trail, knots, arc, reading, clues: seen, sides: compared }
}

pub fn measure_all(spine: Spine) -> Measurement? { measure(spine, 0, spine.knots.size - 1) }

fn curl_along(knots: [Knot], compared: Sides?) -> Curl? {
  if compared?.arrow is some(arrow) { arrow.curl } else { ruler.curl_of(places_of(knots)) }
}

// ## What the claims mean

// Whether it's of a run of knots from one of these spines, with none left out, and has just the
// clues that they show.
pub spec fn Measurement.is_from(self, spines: [Spine]) -> Bool {
  any spine in spines { @is_part_of(spine) }
}

spec fn Measurement.is_part_of(self, spine: Spine) -> Bool {
  identical(@trail, spine.trail) and any first in 0..=spine.knots.size - @knots.size {
    identical(@knots, spine.knots[first..first + @knots.size])
      and @knots.size > 0
      and @clues.are_true_to(spine, first, first + @knots.size - 1)
  }
}
