// How a charged particle moves through the gas. The numbers are chosen so that each kind shows its
// character in a box this small, and aren't those of real air.
import random { Rng }
import shading { Vec2, direction, exp }
import ./bench { Bench, Plate }
import ./dice
import ./kinds { Kind }
import ./reading { Field }

// A particle moves this many millimeters at a time.
pub const stride: F32 = 0.5

// Where a particle came from: in through the lid, out of the vapor or a source, from inside a
// plate, or from a gamma ray that split in a plate.
pub type Origin = sky | vapor | plate(Plate) | gamma_ray_in(Plate)

// `range` is how much farther it could go through the gas, which stands for its energy. A real one
// crosses in an instant, so it keeps the `field` that it met on arrival.
pub data Particle {
  kind: Kind,
  at: Vec2,
  heading: Vec2,
  range: F32,
  field: Field = 0,
  origin: Origin = :vapor,
}

// The same particle, as it turns up in a box that has this field and these plates. What would have
// come out of the vapor begins in any plate that's there. One from the sky doesn't, even if a plate
// reaches the lid.
pub fn Particle.arriving(self, field: Field, bench: Bench) -> Particle {
  var arrived = Particle { ..self, field }
  if @origin == :vapor and bench.plate_at(@at) is some(plate) { arrived.origin = :plate(plate) }
  arrived
}

// The radius of its bend with the magnet at full strength, which tightens as it slows.
fn Particle.stiffness(self) -> F32 {
  match @kind {
    :electron | :positron => 1.2 + @range * 0.085
    :muon => 4 + (@range * 230).sqrt()
    :proton => 190 * (@range / 100 + 0.02).pow(0.28)
    :alpha => 520 * (@range / 40 + 0.05).pow(0.25)
  }
}

// How far collisions with the gas turn it in a typical stride, in radians.
fn Particle.wander(self) -> F32 {
  match @kind {
    :electron | :positron => 0.003 + 3.2 / (@range + 14)
    :muon => 0.5 / (@range + 20)
    :proton => 0.05 / (@range + 3)
    :alpha => 0.05 / (@range + 1)
  }
}

// How many droplets it seeds in a millimeter. It seeds the most just before it stops.
pub fn Particle.droplets_per_millimeter(self) -> F32 {
  match @kind {
    :electron | :positron => 2.6 + 5 * exp(-@range / 40)
    :muon => 3 + 7 * exp(-@range / 60)
    :proton => 9 + 9 * exp(-@range / 25)
    :alpha => 22 + 12 * exp(-@range / 12)
  }
}

// Moves it on by one stride.
pub fn Particle.advance(edit self, edit rng: Rng) {
  // Since y runs down the picture, a positive angle is clockwise.
  bend = @kind.charge() * F32(@field) / 100 * stride / @stiffness()
  jolt = dice.scatter(edit rng).x * @wander()

  @heading = @heading.rotate(direction(bend + jolt)).normalize_or_zero()
  @at += @heading * stride
  @range = max(@range - stride, 0)
}

pub fn Particle.has_stopped(self) -> Bool { @range <= 0 }

// A stride through metal costs it much more range, and knocks it further off course.
pub fn Particle.plow(edit self, density: F32, edit rng: Rng) {
  jolt = dice.scatter(edit rng).x * @wander() * 3
  @heading = @heading.rotate(direction(jolt))
  @range = max(@range - stride * density, 0)
}

// Now and then a muon knocks a slow electron out of an atom. If it stops, it decays to a fast one.
pub fn Particle.offspring(self, edit rng: Rng) -> Particle? {
  if @kind != :muon or not (@has_stopped() or rng.chance(0.003)) { return none }
  range = dice.between(edit rng, 15, 70) + (if @has_stopped() { 350 } else { 0 })
  Particle { kind: :electron, at: @at, heading: dice.any_direction(edit rng), range }
}
