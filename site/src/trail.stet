// One particle's passage through the box.
import random { Rng }
import ./bench { Bench }
import ./droplet { Tick }
import ./gas
import ./history { History }
import ./kinds { Kind }
import ./mist { Mist }
import ./particle { Particle, stride }

// It has gone `length` millimeters since it was `born`. It `is_cut` once it has met a wall or a
// plate.
pub data Trail {
  id: u32,
  particle: Particle,
  born: Tick,
  length: F32 = 0,
  is_cut: Bool = false,
  history: History = History {},
}

// Particles are slowed enough that the eye can follow a trail as it's drawn.
table strides_per_tick(kind: Kind) -> Int {
  :electron or :positron => 18
  :muon                  => 36
  :proton                => 10
  :alpha                 => 6
}

// Adds a tick's worth of trail, and returns any new particles that this one has made.
pub fn Trail.grow(edit self, edit mist: Mist, bench: Bench, edit rng: Rng) -> List<Particle> {
  var offspring = List<Particle>()
  for _ in 0..strides_per_tick(@particle.kind) {
    if @particle.has_stopped() or not gas.contains(@particle.at) { break }

    inside = bench.plate_at(@particle.at)
    if inside is not none or gas.is_at_wall(@particle.at) { @is_cut = true }
    match inside {
      some(plate) => @particle.plow(plate.metal.density, edit rng)
      none => mist.follow(bench, @particle, @id, @length)
    }

    from = @particle.at
    @particle.advance(edit rng)
    @length += stride
    @history.note_stride(from, @particle, @length, bench)
    if @particle.offspring(edit rng) is some(child) { offspring.push(child) }
  }

  offspring
}

// Whether the particle began and stopped in the gas, and met nothing else on its way.
pub fn Trail.ran_its_course(self) -> Bool { @particle.has_stopped() and not @is_cut }
