// Finds which way a particle was going, as Anderson did: a plate slows it, so its trail is tighter
// on the side where it came out.
import shading { Vec2 }
import ./breaks
import ./clues { Crossing }
import ./photo { Knot }
import ./reading { Curl, Field }

// A wider radius than this, at full magnet, is too rough to compare.
const widest_compared = 80

// One side's radius at full magnet, and the way that it bends from its first knot to its last.
pub data Side { radius: Int, curl: Curl }

// It runs between the knots on either side of the plate. `curl` is how the trail turns, going its
// way.
pub data Arrow { from: Vec2, to: Vec2, curl: Curl }

// The radii on the two sides of a plate, at full magnet.
pub type Sides { pub readonly wider: Int, pub readonly tighter: Int, pub readonly arrow: Arrow? }
  claim @tighter <= @wider
  // There's never an arrow that the figures don't bear out.
  claim @arrow is none or (@wider <= 80 and @tighter * 4 < @wider * 3)

pub fn sides_of(knots: [Knot], crossings: [Crossing], field: Field) -> Sides? {
  claim are_the_sides(result, knots, crossings, field)

  [crossing] = crossings else return none
  if field.abs() < reading.weakest_useful_field { return none }
  one = try side_of(knots[..crossing.after], field)
  other = try side_of(knots[crossing.after..], field)
  compare(one, other, knots[crossing.after - 1].at, knots[crossing.after].at)
}

// This is none unless the side has a measured radius.
pub fn side_of(knots: [Knot], field: Field) -> Side? {
  arc = try breaks.arc_through(knots)
  :radius(radius) = arc.bend() else return none
  Side { radius: reading.at_full_field(radius, field), curl: arc.curl() }
}

// `near` and `far` are the knots that are next to the plate, on the one side and on the other.
fn compare(one: Side, other: Side, near: Vec2, far: Vec2) -> Sides {
  (wider, tighter) = (max(one.radius, other.radius), min(one.radius, other.radius))
  if one.curl != other.curl or wider > widest_compared or tighter * 4 >= wider * 3 {
    return Sides { wider, tighter, arrow: none }
  }

  arrow = if other.radius == tighter {
    Arrow { from: near, to: far, curl: one.curl }
  } else {
    Arrow { from: far, to: near, curl: one.curl.reversed() }
  }

  Sides { wider, tighter, arrow }
}

// ## What the claims mean
// These spell out their own limits, so that a slip in the code above can't change them too.

pub spec fn are_the_sides(
  found: Sides?,
  knots: [Knot],
  crossings: [Crossing],
  field: Field,
) -> Bool {
  if crossings.size != 1 or -20 < field < 20 { return found is none }
  after = crossings[0].after
  if not (0 < after < knots.size) { return found is none }
  one = side_of(knots[..after], field) else return found is none
  other = side_of(knots[after..], field) else return found is none
  given = found else return false

  (near, far) = (knots[after - 1].at, knots[after].at)
  has_both = (given.wider, given.tighter) == (one.radius, other.radius)
    or (given.wider, given.tighter) == (other.radius, one.radius)
  has_both and match given.arrow {
    none => not is_slowed(one, other) and not is_slowed(other, one)
    some(arrow) => if is_slowed(one, other) {
      identical((arrow.from, arrow.to), (near, far)) and arrow.curl == one.curl
    } else {
      is_slowed(other, one)
        and identical((arrow.from, arrow.to), (far, near))
        and arrow.curl != one.curl
    }
  }
}

spec fn is_slowed(from: Side, to: Side) -> Bool {
  from.curl == to.curl and from.radius <= 80 and to.radius * 4 < from.radius * 3
}
