// Measures a line of points as a physicist measures a photograph: lay a chord across the curve, see
// how far the curve bulges from it, and work out the circle that bulges as much.
import math { pi }
import shading { Vec2 }
import ./kinds { Millimeters, boundless }
import ./reading { Bend, Curl }

// A smaller bulge than this is lost in the width of the trail.
const least_visible_bulge = 1.2

// Points along a small half circle wind through as little as this, since they cut its corners.
const least_coiled_winding = pi * 2 / 3

pub fn millimeters(length: F32) -> Millimeters { length.round().to_int_clamped(0, boundless) }

// Three points on a curve. If the curve `is_coiled`, its bend shows however little it bulges.
pub data Arc { from: Vec2, apex: Vec2, to: Vec2, is_coiled: Bool = false }

// The arc by which a line is measured. That's the one around its middle, unless the line winds and
// that arc misses it, because the coil is too small to bulge much or lies toward one end.
pub fn arc_of(points: [Vec2]) -> Arc {
  require points.size >= 3

  middle = middle_arc(points)
  if middle.looks_straight() and winding(points) >= least_coiled_winding {
    arcs = List.filled_by(points.size - 2, k => arc_around(points, k + 1))
    deepest = arcs.max_by(arc => arc.bulge().abs()) else panic("three points make an arc")
    return Arc { ..deepest, is_coiled: true }
  }

  middle
}

fn middle_arc(points: [Vec2]) -> Arc { arc_around(points, (points.size - 1) / 2) }

// The longest arc around one of the points that's less than half a turn.
fn arc_around(points: [Vec2], apex: Int) -> Arc {
  var (first, last) = (apex - 1, apex + 1)
  while first > 0 and last + 1 < points.size and is_open(points[first - 1..last + 2]) {
    (first, last) = (first - 1, last + 1)
  }

  Arc { from: points[first], apex: points[apex], to: points[last] }
}

// The chord of a half circle is 0.64 of its length.
fn is_open(points: [Vec2]) -> Bool {
  var length: F32 = 0
  for k in 1..points.size { length += (points[k] - points[k - 1]).length() }
  (points[points.size - 1] - points[0]).length() > length * 0.7
}

// The greatest angle that any part of a line turns through. Turns to the left and right cancel, so
// a wiggle doesn't add up.
pub fn winding(points: [Vec2]) -> F32 {
  var heading: F32 = 0, least: F32 = 0, most: F32 = 0
  for k in 2..points.size {
    (before, after) = (points[k - 1] - points[k - 2], points[k] - points[k - 1])
    heading += before.cross(after).atan2(before.dot(after))
    (least, most) = (min(least, heading), max(most, heading))
  }

  most - least
}

// How far the apex is from the chord. It's positive if the arc turns clockwise.
fn Arc.bulge(self) -> F32 { (@apex - @from).cross((@to - @from).normalize_or_zero()) }

pub fn Arc.curl(self) -> Curl {
  if @bulge() > 0 { :clockwise } else { :counterclockwise }
}

fn Arc.looks_straight(self) -> Bool { not @is_coiled and @bulge().abs() < least_visible_bulge }

// For an arc that looks straight, this is the least that its radius could be.
pub fn Arc.radius(self) -> F32 {
  bulge = if @looks_straight() { least_visible_bulge } else { @bulge().abs() }
  (@apex - @from).length() * (@to - @apex).length() / (2 * bulge)
}

pub fn Arc.bend(self) -> Bend {
  radius = millimeters(@radius())
  if @looks_straight() { :wider_than(radius) } else { :radius(radius) }
}

// The center of the circle through its three points, unless it looks straight.
pub fn Arc.center(self) -> Vec2? {
  if @looks_straight() { return none }
  (a, b) = (@from - @apex, @to - @apex)
  @apex + (a * b.length_squared() - b * a.length_squared()).perpendicular() / (2 * a.cross(b))
}

// A particle's bend tightens as it slows. So if one half of a trail is clearly tighter than the
// other, the particle was going toward that half, and that says which way it turned.
pub fn curl_of(points: [Vec2]) -> Curl? {
  if points.size < 8 { return none }
  (first, second) = (middle_arc(points[..points.size / 2]), middle_arc(points[points.size / 2..]))
  is_clockwise = first.bulge() > 0
  if is_clockwise != (second.bulge() > 0) { return none }
  if min(first.bulge().abs(), second.bulge().abs()) < least_visible_bulge * 2 { return none }

  tightening = first.radius() / second.radius()
  if 0.75 < tightening < 1 / 0.75 { return none }
  if is_clockwise == (tightening > 1) { :clockwise } else { :counterclockwise }
}
