// Random numbers in the shapes that the chamber needs.
import math { tau }
import random { Rng }
import shading { Vec2, direction, mix, vec2 }

pub fn between(edit rng: Rng, low: F32, high: F32) -> F32 { mix(low, high, F32(rng.float())) }

pub fn any_direction(edit rng: Rng) -> Vec2 { direction(between(edit rng, 0, tau)) }

// An offset that's normally distributed along each axis.
pub fn scatter(edit rng: Rng) -> Vec2 {
  (x, y) = rng.normal32_pair()
  vec2(x, y)
}
