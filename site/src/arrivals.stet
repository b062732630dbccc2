// Where particles come from.
import math { pi }
import random { Rng }
import shading { direction, vec2 }
import ./bench { Bench, source_radius }
import ./dice { any_direction, between }
import ./droplet { ticks_per_second }
import ./gas
import ./kinds { Kind }
import ./particle { Particle }
import ./reading { Field }

// One of each kind, so that the first picture has them all.
pub const opening: List<Particle> = [
  Particle { kind: :electron, at: vec2(30, 106), heading: vec2(0.87, 0.5), range: 480 },
  Particle { kind: :positron, at: vec2(280, 146), heading: vec2(-0.8, 0.6), range: 400 },
  Particle { kind: :muon, at: vec2(130, 0), heading: vec2(0.28, 0.96), range: 9000, origin: :sky },
  Particle { kind: :proton, at: vec2(170, 58), heading: vec2(0.8, -0.6), range: 110 },
  Particle { kind: :alpha, at: vec2(90, 148), heading: vec2(1, 0), range: 46 },
]

// How many come in a second, from the sky, the walls and the gas itself.
table background_rate(kind: Kind) -> F64 {
  :electron => 0.7
  :positron => 0.45
  :muon     => 0.3
  :proton   => 0.2
  :alpha    => 0.3
}

// The particles that come by themselves in one tick.
pub fn background(edit rng: Rng, field: Field) -> List<Particle> {
  var particles = List<Particle>()
  for kind in Kind.all {
    if rng.chance(background_rate(kind) / ticks_per_second) {
      particles.push(stray(edit rng, kind, field))
    }
  }

  particles
}

// Muons fall from the sky. The rest start in the gas, where a stray ray or a decaying atom frees
// them.
pub fn stray(edit rng: Rng, kind: Kind, field: Field) -> Particle {
  range = typical_range(edit rng, kind)
  x = between(edit rng, 25, gas.width - 25)
  if kind == :muon {
    heading = direction(pi / 2 + between(edit rng, -0.7, 0.7))
    return Particle { kind, at: vec2(x, 0), heading, range, origin: :sky }
  }

  // Those near a wall are aimed to run or curl away from it, which keeps their trails in the box.
  at = vec2(x, between(edit rng, 20, gas.height - 30))
  inward = (vec2(0.5, 0.5) - at / vec2(gas.width, gas.height)).map(offset => offset.powi(3) * 28)
  swerve = if kind.is_light() { kind.charge() * F32(field) / 70 } else { 0 }
  aim = any_direction(edit rng) + inward.rotate(direction(-swerve))
  Particle { kind, at, heading: aim.normalize() else vec2(1, 0), range }
}

fn typical_range(edit rng: Rng, kind: Kind) -> F32 {
  // A few muons arrive slowly enough to stop in the box.
  is_nearly_spent = kind == :muon and rng.chance(0.08)
  match kind {
    :electron | :positron => 70 + between(edit rng, 0, 1).powi(2) * 550
    :muon if is_nearly_spent => between(edit rng, 90, 150)
    :muon => between(edit rng, 1200, 9000)
    :proton => between(edit rng, 80, 130)
    :alpha => between(edit rng, 32, 50)
  }
}

// The particles that the sources in the box give off in one tick.
pub fn from_sources(edit rng: Rng, bench: Bench) -> List<Particle> {
  var particles = List<Particle>()
  for piece in bench.sources {
    :source(isotope) = piece.tool else continue
    if not piece.is_in_box() or not rng.chance(isotope.rate / ticks_per_second) { continue }

    (kind, heading) = (isotope.emits, any_direction(edit rng))
    range = if kind.is_light() {
      between(edit rng, 100, 380)
    } else {
      typical_range(edit rng, kind)
    }

    particles.push(Particle { kind, at: piece.at + heading * source_radius, heading, range })
  }

  particles
}
