// Chambers as a visitor might leave them, for the tests that need real trails.
import random { Rng }
import shading { Vec2, vec2 }
import ../bench { Bench, Metal, Tool }
import ../chamber { Chamber }
import ../dice { any_direction, between }
import ../measurement { Measurement, measure_all }
import ../particle { Particle }
import ../photo { Spine }
import ../rays
import ../reading { Field }

pub const middle = vec2(150, 90)

pub fn lay(edit chamber: Chamber, tool: Tool, at: Vec2, heading: Vec2 = vec2(1, 0)) {
  chamber.bench.drag(tool, :middle(vec2(0, 0)), at)
  if tool is :plate(_) { chamber.bench.drag(tool, :end(1), at + heading) }
}

pub fn empty_chamber(field: Field = 80, seed: Int = 1) -> Chamber {
  var chamber = Chamber(seed)
  chamber.field = field
  chamber
}

// A chamber with just this tool in its box.
pub fn chamber_with(
  tool: Tool,
  at: Vec2 = middle,
  heading: Vec2 = vec2(1, 0),
  field: Field = 80,
  seed: Int = 1,
) -> Chamber {
  var chamber = empty_chamber(field: field, seed: seed)
  lay(edit chamber, tool, at, heading: heading)
  chamber
}

// The metal of the top plate that a place is inside. This is for models, which mustn't rely on the
// bench's own search.
pub fn top_metal(bench: Bench, place: Vec2) -> Metal? {
  var top: Metal? = none
  for piece in bench.pieces() {
    :plate(metal) = piece.tool else continue
    (along, across) = (piece.heading.dot(place - piece.at), piece.heading.cross(place - piece.at))
    if along.abs() <= 52 and -metal.thickness / 2 <= across < metal.thickness / 2 { top = metal }
  }

  top
}

// ## Sending particles in

// Nothing arrives by itself meanwhile.
pub fn wait_ticks(edit chamber: Chamber, ticks: Int) {
  for _ in 0..ticks { chamber.settle() }
}

// Lets these particles in, and waits for a second unless it's told otherwise.
pub fn send(edit chamber: Chamber, particles: [Particle], ticks: Int = 60) {
  for particle in particles { chamber.admit(particle) }
  wait_ticks(edit chamber, ticks)
}

// What shows of a particle's trail, once it's been sent into a copy of a fresh chamber.
pub fn spine_after(take chamber: Chamber, particle: Particle, ticks: Int = 60) -> Spine {
  require chamber.trails.is_empty()

  send(edit chamber, [particle], ticks: ticks)
  photo.spines_in(chamber)[0]
}

pub fn whole(spine: Spine) -> Measurement { measure_all(spine) else panic("it doesn't show") }

// ## Drawn at random

// Moves about a third of the plates and sources, to anywhere in the box.
pub fn strew_tools(edit chamber: Chamber, edit rng: Rng) {
  for tool in bench.tools {
    if not rng.chance(0.35) { continue }
    at = vec2(between(edit rng, 20, 280), between(edit rng, 20, 160))
    lay(edit chamber, tool, at, heading: any_direction(edit rng))
  }
}

// It has the magnet at any setting, and hasn't begun to run.
pub fn drawn_setup(seed: Int) -> Chamber {
  var chamber = Chamber(seed), rng = random.stream(seed, 9)
  chamber.field = (rng.below(41) - 20) * 5
  strew_tools(edit chamber, edit rng)
  chamber
}

// It has run for seven seconds, so its trails are of all ages.
pub fn drawn_chamber(seed: Int) -> Chamber {
  var chamber = drawn_setup(seed)
  for _ in 0..420 { chamber.tick() }
  chamber
}

// ## Particles that meet a level plate in the middle of the box

pub const fast_muon = Particle {
  kind: :muon,
  at: vec2(150, 0),
  heading: vec2(0, 1),
  range: 9000,
  origin: :sky,
}

pub fn falling_alpha(height: F32) -> Particle {
  Particle { kind: :alpha, at: middle - vec2(0, height), heading: vec2(0, 1), range: 46 }
}

// Lead stops this one.
pub const falling_electron = Particle {
  kind: :electron,
  at: vec2(140, 55),
  heading: vec2(-0.6, 0.8),
  range: 400,
}

// The first electron and positron that a gamma ray makes in a plate, for this seed.
pub fn pair_from_plate(chamber: Chamber, seed: Int) -> List<Particle> {
  var rng = random.new(seed)
  loop {
    made = rays.from_sky(edit rng, chamber.bench)
    if made.size == 2 and made[0].origin is :gamma_ray_in(_) { return made }
  }
}

// With the magnet at 80%, most pairs from the lead curl back into it. The second of these is one of
// the few that both stop in the gas.
pub fn returning_pair() -> List<Particle> { pair_from_plate(chamber_with(:plate(:lead)), 748) }

pub fn escaping_pair() -> List<Particle> { pair_from_plate(chamber_with(:plate(:lead)), 10573) }
