// Shapes and light that all the shaders share.
import shading { Rgb, Vec2, exp, rgb, saturate, smoothstep }
import ../droplet { Tick, seconds_in }
import ../gas
import ../kinds { Kind }

// What a shader needs to know about the whole frame. `pixel` is a pixel's width in millimeters, and
// `stillness` goes from 0 to 1 as the frame is frozen. `named` has a bit for each kind that the
// visitor has named.
pub data Look { now: Tick, pixel: F32, stillness: F32, named: u32 }

pub fn bit_of(kind: Kind) -> u32 { u32(1) << Int(kind) }

pub fn Look.time(self) -> F32 { seconds_in(@now) }

// How much of a pixel a shape covers, from the distance to its edge, which is negative inside.
pub fn Look.cover(self, distance: F32) -> F32 { saturate(0.5 - distance / @pixel) }

// The distance to a rectangle with round corners, from a point that's `offset` from its center.
pub fn rounded_box(offset: Vec2, half_size: Vec2, radius: F32) -> F32 {
  corner = offset.abs() - half_size + radius
  corner.max(Vec2.zero()).length() + min(max(corner.x, corner.y), 0) - radius
}

// A soft bump that's 1 where the distance is 0.
pub fn bump(distance: F32, width: F32) -> F32 { exp(-distance * distance / (width * width)) }

pub const cold_lamp = rgb(0.5, 0.8, 1.15)
pub const warm_lamp = rgb(1.15, 0.86, 0.74)

// A lamp shines in from each side of the box.
pub fn lamplight(at: Vec2) -> Rgb {
  cold_lamp.mix(warm_lamp, smoothstep(60, gas.width + 50, at.x))
}

// Lets bright light fade gently to white, as film does.
pub fn expose(light: Rgb) -> Rgb { light.map(amount => 1 - exp(-amount)) }
