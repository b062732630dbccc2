// Cosmic rays that come in more than one piece.
import math { pi }
import random { Rng }
import shading { Vec2, direction, vec2 }
import ./bench { Bench }
import ./dice { between }
import ./droplet { ticks_per_second }
import ./gas
import ./kinds { Kind }
import ./particle { Origin, Particle }

// What the sky sends in one tick: a gamma ray each second or so, and a shower once a minute.
pub fn from_sky(edit rng: Rng, bench: Bench) -> List<Particle> {
  if rng.chance(1.0 / 60.0 / ticks_per_second) { return shower(edit rng, bench) }
  if rng.chance(1.2 / ticks_per_second) { gamma(edit rng, downward(edit rng), bench) } else { [] }
}

fn downward(edit rng: Rng) -> Vec2 { direction(pi / 2 + between(edit rng, -0.45, 0.45)) }

fn on_lid(edit rng: Rng) -> Vec2 { vec2(between(edit rng, 15, gas.width - 15), 0) }

// A gamma ray has no charge, so it leaves no trail. But near a nucleus it can turn into an electron
// and a positron, which is far likelier in metal than in gas.
fn gamma(edit rng: Rng, heading: Vec2, bench: Bench) -> List<Particle> {
  start = on_lid(edit rng)

  // Once it has split, the pair starts at the next place that's clear of the plates.
  var split: Origin? = none
  for distance in 0..gas.height * 2 {
    at = start + heading * F32(distance)
    if not gas.contains(at) { break }

    inside = bench.plate_at(at)
    if inside is none and split is some(origin) { return pair(edit rng, at, heading, origin) }
    if rng.chance((inside?.metal.density else 0.1) / 250) and split is none {
      split = if inside is some(plate) { :gamma_ray_in(plate) } else { :vapor }
    }
  }

  []
}

fn pair(edit rng: Rng, at: Vec2, heading: Vec2, origin: Origin) -> List<Particle> {
  (range, share) = (between(edit rng, 400, 800), between(edit rng, 0.35, 0.65))
  [
    Particle { kind: :electron, at, heading, range: range * share, origin },
    Particle { kind: :positron, at, heading, range: range * (1 - share), origin },
  ]
}

const shower_kinds: List<Kind> = [:muon, :muon, :muon, :electron, :positron]

// The debris of one collision high overhead, which fans out a little on its way down.
pub fn shower(edit rng: Rng, bench: Bench) -> List<Particle> {
  collision = vec2(gas.width, 0) / 2 - downward(edit rng) * 600
  var particles = List<Particle>()
  for k in 0..15 {
    (kind, at) = (shower_kinds[k % shower_kinds.size], on_lid(edit rng))
    heading = (at - collision).normalize_or_zero()
    range = between(edit rng, 500, 900) * (if kind == :muon { 12 } else { 1 })
    particles.push(Particle { kind, at, heading, range, origin: :sky })
    particles.append(gamma(edit rng, heading, bench))
  }

  particles
}
