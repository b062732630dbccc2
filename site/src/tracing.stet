// Works out which trail the visitor is tracing, and how much of it she has covered.
import shading { Vec2 }
import ./measurement { Measurement, measure }
import ./photo { Knot, Spine }

// A stroke counts as on a trail within this many millimeters.
const tolerance = 7

// A trace that stops this near to the end of a trail is taken to the end.
const end_snap = 12

// A stroke is judged at places that are at least this far apart. So it makes no difference how long
// the pointer lingers, or how often it reports.
const station_gap = 2

// How well a stroke has followed one trail, and between which of its knots.
data Contact { score: F32, first: Size, last: Size }

// `stations` are where it has been judged. `contacts` are kept by their trail's position in the
// frozen frame.
pub type Tracing {
  pub readonly stroke: List<Vec2> = [],
  stations: List<Vec2> = [],
  contacts: Map<Size, Contact> = Map(),
}

pub fn Tracing.new() -> Tracing { Tracing {} }

// A quick pointer leaves wide gaps, so the way from its last place is filled in.
pub fn Tracing.extend(edit self, to: Vec2, spines: [Spine]) {
  from = @stroke.last() else to
  steps = ((to - from).length() * 2).ceil().to_int_clamped(1, 2000)
  for step in 1..=steps {
    at = from.mix(to, F32(step) / F32(steps))
    if @stations.any(station => (station - at).length() < station_gap) { continue }
    @stations.push(at)
    @touch(at, spines, weight: 1)
  }

  // The ink keeps up with the pointer between stations too.
  @touch(to, spines, weight: 0)
  @stroke.push(to)
}

fn Tracing.touch(edit self, at: Vec2, spines: [Spine], weight: F32) {
  for position, spine in spines {
    (knot, distance) = nearest(spine.knots, at) else continue
    edit contact = @contacts.get_or_insert(position, Contact { score: 0, first: knot, last: knot })
    contact.score += (1 - distance / tolerance) * weight
    (contact.first, contact.last) = (min(contact.first, knot), max(contact.last, knot))
  }
}

fn nearest(knots: [Knot], at: Vec2) -> (Size, F32)? {
  var best: (Size, F32)? = none
  for index, knot in knots {
    distance = (knot.at - at).length()
    if distance < (best?.1 else tolerance) { best = (index, distance) }
  }

  best
}

// Measures the traced part of the trail that the stroke has followed best.
pub fn Tracing.measure(self, spines: [Spine]) -> Measurement? {
  claim if result is some(found) { found.is_from(spines) }

  (position, contact) = try @contacts.map((key, value) => (key, value)).max_by(pair => pair.1.score)
  spine = spines[position]
  (knots, first, last) = (spine.knots, contact.first, contact.last)
  measure(
    spine,
    if are_all_near(knots[..first], knots[first]) { 0 } else { first },
    if are_all_near(knots[last..], knots[last]) { knots.size - 1 } else { last },
  )
}

fn are_all_near(knots: [Knot], end: Knot) -> Bool {
  knots.all(knot => (knot.at - end.at).length() < end_snap)
}
