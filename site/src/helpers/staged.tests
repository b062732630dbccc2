// A trail with exact bends on the two sides of a plate, which no real one has.
import shading { Vec2, direction, vec2 }
import ../history { Entry, History, Passage }
import ../particle { Particle }
import ../photo { Knot, Spine }
import ../reading { Field }
import ../trail { Trail }
import ./setups { chamber_with, middle }

// `before` and `after` are radii at full magnet, which are positive for clockwise. It's a positron
// going down, unless it `is_mirrored` from top to bottom into an electron going up.
pub data Bends { before: Int, after: Int, field: Field, is_mirrored: Bool = false }

pub const anderson = Bends { before: 32, after: 23, field: 80 }

// The place this far along a circle that goes straight down through the middle of the box.
fn place_on(radius: Int, field: Int, along: F32) -> Vec2 {
  seen = F32((radius.abs() * 100).ceil_div(field.abs()) * radius / radius.abs())
  middle + (direction(along / seen) - vec2(1, 0)) * seen
}

// It has sixteen stretches on each side of the copper, and one inside it.
pub fn crossing_copper(bends: Bends) -> Spine {
  var knots = List<Knot>()
  for stretch in 0..=32 {
    if stretch == 16 { continue }
    radius = if stretch < 16 { bends.before } else { bends.after }
    var at = place_on(radius, bends.field, F32(stretch - 16) * 3)
    if bends.is_mirrored { at.y = 180 - at.y }
    knots.push(Knot { stretch, at, is_past_cover: stretch == 17 })
  }

  bench = chamber_with(:plate(:copper)).bench
  entry = Entry {
    plate: bench.plate_at(middle) else panic("it isn't there"),
    face: if bends.is_mirrored { :lower } else { :upper },
    along: 48,
  }

  particle = Particle {
    kind: if bends.is_mirrored { :electron } else { :positron },
    at: knots[knots.size - 1].at,
    heading: vec2(0, 1),
    range: 200,
    field: bends.field,
  }

  history = History { passages: [Passage { entry, left: 51 }] }
  Spine {
    trail: Trail { id: 1, particle, born: 0, length: 99, is_cut: true, history },
    knots,
    bench,
  }
}
