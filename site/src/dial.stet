// The knob on the bench that turns the magnet. Straight up is off.
import shading { Vec2, vec2 }
import ./reading { Field }

pub const center = vec2(24, 221)
pub const radius = 11

// How far it turns each way, in radians.
pub const sweep = 2.3

pub fn is_under(at: Vec2) -> Bool { (at - center).length() < radius + 7 }

// The angle of a place around the knob, clockwise from straight up.
pub fn angle_to(at: Vec2) -> F32 { (at.x - center.x).atan2(center.y - at.y) }

// The setting at which the knob points toward a place. It clicks in steps of 5%.
pub fn field_toward(at: Vec2) -> Field {
  (angle_to(at) / sweep * 20).round().to_int_clamped(-20, 20) * 5
}

// A knob that's dragged past its stop stays there, and doesn't jump to the other one.
pub fn drag(field: Field, to: Vec2) -> Field {
  wanted = field_toward(to)
  if (wanted - field).abs() > 150 { field } else { wanted }
}

expect field_toward(center + vec2(0.3, -10)) == 0
expect field_toward(center + vec2(10, 0)) == 70
expect field_toward(center + vec2(-1, 10)) == -100
expect drag(100, center + vec2(-1, 10)) == 100
