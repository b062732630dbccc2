// Where particles come from.
import math { pi }
import random { Rng }
import shading { Vec2, direction, vec2 }
import ./dice { any_direction, between }
import ./droplet { ticks_per_second }
import ./gas
import ./kinds { Kind }
import ./particle { Particle }

// One of each kind, so that the first picture has them all.
pub const opening: List<Particle> = [
  Particle { kind: :electron, at: vec2(1, 128), heading: vec2(1, 0), range: 520 },
  Particle { kind: :positron, at: vec2(299, 122), heading: vec2(-0.96, 0.28), range: 440 },
  Particle { kind: :muon, at: vec2(130, 0), heading: vec2(0.28, 0.96), range: 9000 },
  Particle { kind: :proton, at: vec2(150, 62), heading: vec2(0.8, -0.6), range: 110 },
  Particle { kind: :alpha, at: vec2(90, 140), heading: vec2(1, 0), range: 46 },
]

// How many come in a second, from the sky, the walls and the gas itself.
table background_rate(kind: Kind) -> F64 {
  :electron => 0.5
  :positron => 0.25
  :muon     => 0.35
  :proton   => 0.2
  :alpha    => 0.3
}

// The particles that come by themselves in one tick.
pub fn background(edit rng: Rng) -> List<Particle> {
  var particles = List<Particle>()
  for kind in Kind.all {
    if rng.chance(background_rate(kind) / ticks_per_second) {
      particles.push(stray(edit rng, kind))
    }
  }

  particles
}

// Muons fall from the sky. The rest start in the gas, where a stray ray or a decaying atom frees
// them.
pub fn stray(edit rng: Rng, kind: Kind) -> Particle {
  range = typical_range(edit rng, kind)
  x = between(edit rng, 25, gas.width - 25)
  if kind == :muon {
    heading = direction(pi / 2 + between(edit rng, -0.7, 0.7))
    return Particle { kind, at: vec2(x, 0), heading, range }
  }

  // Leaning toward the middle keeps more of each trail in the box.
  at = vec2(x, between(edit rng, 20, gas.height - 30))
  inward = (vec2(gas.width, gas.height) / 2 - at) / gas.height
  Particle { kind, at, heading: (any_direction(edit rng) + inward).normalize_or_zero(), range }
}

fn typical_range(edit rng: Rng, kind: Kind) -> F32 {
  match kind {
    :electron | :positron => between(edit rng, 110, 620)
    :muon => between(edit rng, 1200, 9000)
    :proton => between(edit rng, 80, 130)
    :alpha => between(edit rng, 32, 50)
  }
}
