// The chamber as a whole, moved on a tick at a time. It knows nothing of the page or the GPU.
import random { Rng }
import shading { Vec2 }
import ./arrivals
import ./bench { Bench }
import ./droplet { ticks_per_second }
import ./mist { Mist }
import ./particle { Particle }
import ./rays
import ./reading { Field }
import ./trail { Trail }

// A trail is forgotten after this many ticks, by when its last droplet has gone.
const trail_memory = 12 * ticks_per_second

pub type Chamber {
  pub readonly mist: Mist,
  pub readonly trails: List<Trail> = [],
  pub field: Field = 80,
  pub bench: Bench = Bench(),
  last_trail_id: u32 = droplet.no_trail,
  rng: Rng,
}

pub fn Chamber.new(seed: Int) -> Chamber {
  Chamber { mist: Mist(random.stream(seed, 1)), rng: random.new(seed) }
}

// A chamber that already has a trail of each kind.
pub fn Chamber.opening(seed: Int) -> Chamber {
  var chamber = Chamber(seed)
  for particle in arrivals.opening { chamber.admit(particle) }
  for _ in 0..40 { chamber.settle() }
  chamber
}

pub fn Chamber.admit(edit self, particle: Particle) {
  @last_trail_id += 1
  arrived = particle.arriving(@field, @bench)
  @trails.push(Trail { id: @last_trail_id, particle: arrived, born: @mist.now })
}

pub fn Chamber.tick(edit self) {
  for particle in arrivals.background(edit @rng, @field) { @admit(particle) }
  for particle in arrivals.from_sources(edit @rng, @bench) { @admit(particle) }
  for particle in rays.from_sky(edit @rng, @bench) { @admit(particle) }
  @settle()
}

pub fn Chamber.call_shower(edit self) {
  for particle in rays.shower(edit @rng, @bench) { @admit(particle) }
}

pub fn Chamber.chill(edit self, at: Vec2) { @mist.chill(@bench, at) }

// A tick in which nothing new arrives.
pub fn Chamber.settle(edit self) {
  @mist.tick(@bench)
  var offspring = List<Particle>()
  for edit trail in @trails { offspring.append(trail.grow(edit @mist, @bench, edit @rng)) }
  for particle in offspring { @admit(particle) }

  now = @mist.now
  @trails.retain(trail => trail.born + trail_memory > now)
}
