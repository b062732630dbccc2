// The space inside the box. Lengths are in millimeters from its top left corner, and the pool lies
// along its bottom. It's divided into square patches, each of which has its own store of vapor.
import shading { Vec2, vec2 }

pub const width = 300
pub const height = 180
pub const patch_size = 5
pub const columns = width / patch_size
pub const rows = height / patch_size
pub const patch_count = columns * rows

// Patches are numbered in rows from the top.
pub type Patch = Int where 0 <= it < patch_count

// A place in the gas, in whole hundredths of a millimeter, so that a proof can tell its patch.
pub data Spot { x: u32, y: u32 } where x < width * 100 and y < height * 100

// Returns none for a place that's outside the gas.
pub fn spot_at(place: Vec2) -> Spot? {
  x = try (place.x * 100).floor().to_int()
  y = try (place.y * 100).floor().to_int()
  if not (0 <= x < width * 100 and 0 <= y < height * 100) { return none }
  Spot { x: u32(x), y: u32(y) }
}

pub fn Spot.place(self) -> Vec2 { vec2(F32(@x), F32(@y)) / 100 }

pub fn Spot.patch(self) -> Patch {
  // The spot is inside the patch's square.
  claim 0 <= @x - result % columns * patch_size * 100 < patch_size * 100
  claim 0 <= @y - result / columns * patch_size * 100 < patch_size * 100

  Int(@y) / (patch_size * 100) * columns + Int(@x) / (patch_size * 100)
}

pub fn contains(place: Vec2) -> Bool { 0 <= place.x < width and 0 <= place.y < height }

pub fn is_at_wall(place: Vec2) -> Bool { not (contains(place - 1) and contains(place + 1)) }

expect spot_at(vec2(0, 0))?.patch() == 0
expect spot_at(vec2(12, 7))?.patch() == 62
expect spot_at(vec2(299.9, 179.9))?.patch() == 2159
expect spot_at(vec2(-0.001, 5)) is none
expect spot_at(vec2(5, 180)) is none
