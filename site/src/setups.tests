// Chambers as a visitor might leave them, for the tests that need real trails.
import math { pi }
import random { Rng }
import shading { Vec2, direction, vec2 }
import ./bench { Metal, Tool }
import ./chamber { Chamber }
import ./dice { any_direction, between }
import ./particle { Particle }
import ./rays

pub fn lay(edit chamber: Chamber, tool: Tool, at: Vec2, heading: Vec2 = vec2(1, 0)) {
  chamber.bench.drag(tool, :middle(vec2(0, 0)), at)
  if tool is :plate(_) { chamber.bench.drag(tool, :end(1), at + heading) }
}

// Moves about a third of the plates and sources, to anywhere in the box.
pub fn strew_tools(edit chamber: Chamber, edit rng: Rng) {
  for tool in bench.tools {
    if not rng.chance(0.35) { continue }
    at = vec2(between(edit rng, 20, 280), between(edit rng, 20, 160))
    lay(edit chamber, tool, at, heading: any_direction(edit rng))
  }
}

// It has the magnet at any setting, and hasn't begun to run.
pub fn drawn_setup(seed: Int) -> Chamber {
  var chamber = Chamber(seed), rng = random.stream(seed, 9)
  chamber.field = (rng.below(41) - 20) * 5
  strew_tools(edit chamber, edit rng)
  chamber
}

// It has run for seven seconds, so its trails are of all ages.
pub fn drawn_chamber(seed: Int) -> Chamber {
  var chamber = drawn_setup(seed)
  for _ in 0..420 { chamber.tick() }
  chamber
}

// ## One plate, which is level in the middle of the box unless it's said otherwise

pub const middle = vec2(150, 90)
pub const fast_muon = Particle { kind: :muon, at: vec2(150, 0), heading: vec2(0, 1), range: 9000 }

pub fn falling_alpha(height: F32) -> Particle {
  Particle { kind: :alpha, at: middle - vec2(0, height), heading: vec2(0, 1), range: 46 }
}

// Lead stops this one.
pub const falling_electron = Particle {
  kind: :electron,
  at: vec2(140, 55),
  heading: vec2(-0.6, 0.8),
  range: 400,
}

pub fn chamber_with(metal: Metal, seed: Int = 1) -> Chamber {
  var chamber = Chamber(seed)
  lay(edit chamber, :plate(metal), middle)
  chamber
}

// Its middle is `depth` under the middle of the lid, and it's tilted by so many degrees.
pub fn chamber_under_lid(metal: Metal, depth: F32, tilt: F32 = 0, seed: Int = 1) -> Chamber {
  var chamber = Chamber(seed)
  lay(edit chamber, :plate(metal), vec2(150, depth), heading: direction(tilt * pi / 180))
  chamber
}

// Lets these particles in, and waits for a second.
pub fn send(edit chamber: Chamber, particles: [Particle]) {
  for particle in particles { chamber.admit(particle) }
  for _ in 0..60 { chamber.settle() }
}

// The first electron and positron that a gamma ray makes in a plate, for this seed.
pub fn pair_from_plate(chamber: Chamber, seed: Int) -> List<Particle> {
  var rng = random.new(seed)
  loop {
    made = rays.from_sky(edit rng, chamber.bench)
    if made.size == 2 and made[0].made_in is not none { return made }
  }
}

// With the magnet at 80%, most pairs from the lead curl back into it. The second of these is one of
// the few that both stop in the gas.
pub fn returning_pair() -> List<Particle> { pair_from_plate(chamber_with(:lead), 748) }

pub fn escaping_pair() -> List<Particle> { pair_from_plate(chamber_with(:lead), 10573) }
