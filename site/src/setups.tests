// Chambers as a visitor might leave them, for the tests that need real trails.
import random { Rng }
import shading { Vec2, vec2 }
import ./bench { Tool }
import ./chamber { Chamber }
import ./dice { any_direction, between }

pub fn lay(edit chamber: Chamber, tool: Tool, at: Vec2, heading: Vec2 = vec2(1, 0)) {
  chamber.bench.drag(tool, :middle(vec2(0, 0)), at)
  if tool is :plate(_) { chamber.bench.drag(tool, :end(1), at + heading) }
}

// Moves about a third of the plates and sources, to anywhere in the box.
pub fn strew_tools(edit chamber: Chamber, edit rng: Rng) {
  for tool in bench.tools {
    if not rng.chance(0.35) { continue }
    at = vec2(between(edit rng, 20, 280), between(edit rng, 20, 160))
    lay(edit chamber, tool, at, heading: any_direction(edit rng))
  }
}

// It has the magnet at any setting, and has run for seven seconds, so its trails are of all ages.
pub fn drawn_chamber(seed: Int) -> Chamber {
  var chamber = Chamber(seed), rng = random.stream(seed, 9)
  chamber.field = (rng.below(41) - 20) * 5
  strew_tools(edit chamber, edit rng)
  for _ in 0..420 { chamber.tick() }
  chamber
}
