// The magnet: its coil behind the box, the marks that show its field, and its knob.
import shading { Rgb, Rgba, Vec2, abs, cos, direction, modulo, rgb, sin, smoothstep, vec2 }
import ../dial
import ../gas
import ./paint { Look, bump, rounded_box }

const coil_radius = 76

// Throughout, `field` runs from -1 to 1.
fn field_color(field: F32) -> Rgb {
  if field >= 0 { rgb(1, 0.36, 0.08) } else { rgb(0.1, 0.85, 0.55) }
}

// The light that the magnet adds to the back wall.
pub fn behind_gas(at: Vec2, field: F32, look: Look) -> Rgb {
  offset = at - vec2(gas.width, gas.height) / 2
  across = offset.length() - coil_radius
  angle = offset.y.atan2(offset.x)
  straps = smoothstep(0.06, 0.09, abs(sin(angle * 3)))
  wire = smoothstep(6, 5.6, abs(across)) * abs(sin(across * 1.57)) * straps

  // Pulses run round the coil the way that its current does.
  pulse = 0.6 + 0.4 * sin(angle * 3 + look.time() * (if field >= 0 { 1.6 } else { -1.6 }))
  charge = wire * pulse * 0.016 + mark(at, field) * 0.04
  rgb(0.004, 0.0016, 0.0005) * wire + field_color(field) * (charge * abs(field))
}

// As in a textbook, dots show a field that comes out of the picture, and crosses one that goes in.
fn mark(at: Vec2, field: F32) -> F32 {
  offset = (at.map(coordinate => modulo(coordinate, 30)) - 15).abs()
  reach = offset.length()
  if field >= 0 { return bump(reach, 0.5) + bump(reach - 2, 0.22) * 0.7 }
  bump(offset.x - offset.y, 0.32) * smoothstep(2.2, 1.8, reach)
}

// The knob, and the ring of lights around it.
pub fn knob(at: Vec2, field: F32, look: Look) -> Rgba {
  (offset, angle) = (at - dial.center, dial.angle_to(at))
  reach = offset.length()
  if reach > dial.radius + 1.5 { return scale(angle / dial.sweep, reach, field, look) }

  turn = field * dial.sweep
  face = rgb(0.3, 0.2, 0.08) * (0.55 + 0.4 * cos(angle * 2 + 1.2) + 0.04 * sin(reach * 9))
  knurl = rgb(0.06, 0.045, 0.025) * (1 + 0.6 * sin((angle - turn) * 30) - offset.y * 0.035)
  needle = rounded_box(offset.rotate(direction(-turn)) + vec2(0, 6), vec2(0.7, 4), 0.7)
  metal = knurl.mix(face, look.cover(reach - dial.radius + 2))
  metal.mix(rgb(1, 0.95, 0.85), look.cover(needle)).with_alpha(look.cover(reach - dial.radius))
}

fn scale(setting: F32, reach: F32, field: F32, look: Look) -> Rgba {
  nearest = (setting * 10).round().clamp(-10, 10) / 10
  offset = vec2((setting - nearest) * dial.sweep * reach, reach - dial.radius - 4)
  is_lit = min(field, 0) - 0.01 < nearest < max(field, 0) + 0.01
  color = if is_lit { field_color(field) } else { rgb(0.035, 0.04, 0.05) }
  color.with_alpha(look.cover(rounded_box(offset, vec2(0.9, 1.5), 0.6)))
}
