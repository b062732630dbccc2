// The chamber's weather: where droplets form, and how the vapor comes back.
import random { Rng }
import shading { Vec2, smoothstep, vec2 }
import ./alcohol { Alcohol }
import ./dice
import ./droplet { Droplet, Mass, life_for }
import ./gas { columns, rows }
import ./kinds { Kind }
import ./particle { Particle, stride }

// `spread` is how far droplets form from the place that seeds them, and `seconds` how long they
// last.
data Grain { mass: Mass, spread: F32, seconds: F32 }

table grain_of(kind: Kind) -> Grain {
  :electron or :positron => Grain { mass: 3, spread: 0.2, seconds: 6 }
  :muon                  => Grain { mass: 3, spread: 0.18, seconds: 6 }
  :proton                => Grain { mass: 2, spread: 0.42, seconds: 6.5 }
  :alpha                 => Grain { mass: 1, spread: 0.8, seconds: 7 }
}

const drizzle_grain = Grain { mass: 7, spread: 2, seconds: 4 }

// Thin vapor is less likely to condense, so a trail frays out as it nears an exhausted patch.
fn seed(
  edit alcohol: Alcohol,
  edit rng: Rng,
  at: Vec2,
  grain: Grain,
  trail: u32 = droplet.no_trail,
  along: F32 = 0,
) {
  origin = gas.spot_at(at + dice.scatter(edit rng) * grain.spread) else return
  richness = smoothstep(120, 250, F32(alcohol.vapor[origin.patch()]))
  if not rng.chance(richness) { return }

  life = life_for(grain.seconds * dice.between(edit rng, 0.65, 1.15), origin, grain.mass)
  drift = dice.scatter(edit rng) * (0.06 + grain.spread * 0.22)
  alcohol.condense(Droplet { origin, mass: grain.mass, life, drift, trail, along })
}

// Seeds the droplets of one stride of a trail.
pub fn follow(edit alcohol: Alcohol, edit rng: Rng, particle: Particle, trail: u32, along: F32) {
  expected = particle.droplets_per_millimeter() * stride
  for _ in 0..(expected + dice.between(edit rng, 0, 1)).floor().to_int_clamped(0, 99) {
    seed(edit alcohol, edit rng, particle.at, grain_of(particle.kind), trail: trail, along: along)
  }
}

// Specks of dust seed a fine rain everywhere.
pub fn drizzle(edit alcohol: Alcohol, edit rng: Rng) {
  for _ in 0..5 {
    at = vec2(dice.between(edit rng, 0, gas.width), dice.between(edit rng, 0, gas.height))
    seed(edit alcohol, edit rng, at, drizzle_grain)
  }
}

// Felt on the back wall wicks alcohol up from the pool to every patch, and vapor seeps between
// neighbors. Each tick does one row in twelve.
pub fn replenish(edit alcohol: Alcohol, tick: Size) {
  for row in tick % 12..rows by 12 {
    for column in 0..columns {
      patch = row * columns + column
      alcohol.evaporate(patch, 3)
      if column + 1 < columns { alcohol.seep(patch, patch + 1) }
      if row + 1 < rows { alcohol.seep(patch, patch + columns) }
    }
  }
}
