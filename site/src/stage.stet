// The part of the world that the canvas shows: the box, and the bench below it.
import shading { Camera2d, Vec2, vec2 }

pub const top_left = vec2(-14, -14)
pub const size = vec2(328, 262)

// Centers the stage in a picture of this many pixels, as an SVG does its viewBox.
pub fn camera(picture: Vec2) -> Camera2d {
  shown = picture * max(size.x / picture.x, size.y / picture.y)
  Camera2d { top_left: top_left - (shown - size) / 2, size: shown }
}

expect camera(vec2(656, 524)) == Camera2d { top_left, size }
expect camera(vec2(428, 262)) == Camera2d { top_left: vec2(-64, -14), size: vec2(428, 262) }
