// The box: its frame, the vapor in it and the pool at the bottom.
import shading { Rgb, Vec2, abs, exp, modulo, noise, rgb, sin, smoothstep, vec2 }
import ../gas
import ./paint { Look, bump, lamplight, rounded_box }

// The floor of the pool is this far below the lid.
const floor_y = 192

const half_window = vec2(gas.width, floor_y) / 2
const frame_width = 7

// The distance to the window through which the inside is seen.
pub fn window(at: Vec2) -> F32 { rounded_box(at - half_window, half_window, 3) }

// Vapor glows faintly in the lamps, so an exhausted patch, whose `richness` is 0, is dark.
pub fn haze(at: Vec2, richness: F32, look: Look) -> Rgb {
  time = look.time()
  warp = noise(at * 0.017 + vec2(time * 0.04, 7)) * 3
  billows = noise(at * vec2(0.018, 0.03) + vec2(warp, warp - time * 0.08))
  threads = noise(at * vec2(0.07, 0.05) + vec2(warp * 2, -time * 0.16))
  from_wall = min(at.x, gas.width - at.x)
  lit = 0.75 + exp(-from_wall / 38) * 1.5 + smoothstep(90, gas.height, at.y) * 0.5
  density = richness * richness * (0.5 + billows * 0.7 + threads * 0.35)
  hue = rgb(0.003, 0.017, 0.036).mix(rgb(0.012, 0.012, 0.036), smoothstep(80, gas.width, at.x))
  rgb(0.0006, 0.001, 0.002) + hue * (density * lit) + lamplight(at) * (exp(-from_wall / 2.5) * 0.07)
}

// The height of the pool's surface, which falls as the pool is drawn on.
pub fn waterline(x: F32, pool: F32, look: Look) -> F32 {
  ripple = sin(x * 0.21 + look.time() * 1.3) + sin(x * 0.083 - look.time() * 0.9)
  floor_y - 12 * (1 - exp(-pool / 65_000)) + ripple * 0.14
}

// `reflection` is the mist that's mirrored at this place.
pub fn liquid(at: Vec2, depth: F32, reflection: Rgb, look: Look) -> Rgb {
  shimmer = noise(vec2(at.x * 0.09 + look.time() * 0.3, depth * 1.1 - look.time() * 0.5))
  body = rgb(0.01, 0.11, 0.14) * (exp(-depth / 4.5) * (0.6 + shimmer * 0.8))
  body + reflection * 0.6 + lamplight(at) * (bump(depth, 0.45) * (0.15 + shimmer * 0.4))
}

// A frozen frame looks like an old print, ruled in squares of ten millimeters.
pub fn photograph(at: Vec2, light: Rgb, look: Look) -> Rgb {
  to_lines = (at.map(coordinate => modulo(coordinate + 5, 10)) - 5).abs()
  grid = bump(min(to_lines.x, to_lines.y), look.pixel * 0.7) * 0.007
  rgb(1, 0.9, 0.76) * (light.r * 0.25 + light.g * 0.4 + light.b * 0.15 + grid)
}

// The frame, and the room around it.
pub fn outside(at: Vec2, look: Look) -> Rgb {
  edge = window(at)
  room = rgb(0.0035, 0.0045, 0.007) + lamplight(at) * (0.009 * exp(-max(edge, 0) / 30))
  room.mix(frame(at, edge, look), look.cover(edge - frame_width))
}

fn frame(at: Vec2, edge: F32, look: Look) -> Rgb {
  grain = 0.85 + noise(at * vec2(0.05, 3)) * 0.3
  bevels = bump(edge - 0.6, 0.5) * 2.5 + bump(edge - frame_width + 0.5, 0.5) * 1.5
  steel = rgb(0.018, 0.021, 0.026) * lamplight(at) * (grain + bevels)

  from_middle = (at - half_window).abs()
  to_rivet = vec2(modulo(at.x, 30) - 15, from_middle.y - half_window.y - 3.7).length()
  riveted = steel.mix(rgb(0.2, 0.14, 0.06) * (1.3 - to_rivet * 0.8), look.cover(to_rivet - 1.1))

  to_lamp = rounded_box(from_middle - vec2(half_window.x + 3.4, 0), vec2(0.8, 74), 0.8)
  riveted + lamplight(at) * (look.cover(to_lamp) * 1.8 + exp(-abs(to_lamp) / 1.2) * 0.3)
}
