// The chamber as a whole, moved on a tick at a time. It knows nothing of the page or the GPU.
import random { Rng }
import ./arrivals
import ./bench { Bench }
import ./droplet { Tick, ticks_per_second }
import ./gas
import ./kinds { Kind }
import ./mist { Mist }
import ./particle { Particle, stride }
import ./reading { Field }

// A trail is forgotten after this many ticks, by when its last droplet has gone.
const trail_memory = 12 * ticks_per_second

// One particle's passage. It has gone `length` millimeters since the tick when it was `born`.
pub data Trail { id: u32, particle: Particle, born: Tick, length: F32 = 0 }

fn Trail.is_growing(self) -> Bool { not @particle.has_stopped() and gas.contains(@particle.at) }

// Particles are slowed enough that the eye can follow a trail as it's drawn.
table strides_per_tick(kind: Kind) -> Int {
  :electron or :positron => 18
  :muon                  => 36
  :proton                => 10
  :alpha                 => 6
}

pub type Chamber {
  pub readonly mist: Mist,
  pub readonly trails: List<Trail> = [],
  pub field: Field = 80,
  pub bench: Bench = Bench(),
  last_trail_id: u32 = droplet.no_trail,
  rng: Rng,
}

pub fn Chamber.new(seed: Int) -> Chamber {
  Chamber { mist: Mist(random.stream(seed, 1)), rng: random.new(seed) }
}

// A chamber that already has a trail of each kind.
pub fn Chamber.opening(seed: Int) -> Chamber {
  var chamber = Chamber(seed)
  for particle in arrivals.opening { chamber.admit(particle) }
  for _ in 0..40 { chamber.settle() }
  chamber
}

pub fn Chamber.admit(edit self, particle: Particle) {
  @last_trail_id += 1
  @trails.push(Trail {
    id: @last_trail_id,
    particle: Particle { ..particle, field: @field },
    born: @mist.now,
  })
}

pub fn Chamber.tick(edit self) {
  for particle in arrivals.background(edit @rng, @field) { @admit(particle) }
  for particle in arrivals.from_sources(edit @rng, @bench) { @admit(particle) }
  @settle()
}

// A tick in which nothing new arrives.
pub fn Chamber.settle(edit self) {
  @mist.tick()
  for edit trail in @trails { trail.grow(edit @mist, @bench, edit @rng) }

  now = @mist.now
  @trails.retain(trail => trail.born + trail_memory > now)
}

fn Trail.grow(edit self, edit mist: Mist, bench: Bench, edit rng: Rng) {
  for _ in 0..strides_per_tick(@particle.kind) {
    if not @is_growing() { return }
    match bench.metal_at(@particle.at) {
      some(metal) => @particle.plow(metal.density, edit rng)
      none => mist.follow(@particle, @id, @length)
    }

    @particle.advance(edit rng)
    @length += stride
  }
}
