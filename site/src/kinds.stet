// The field guide: the kinds of particle, and the trails that each can leave. The page prints these
// same numbers, so the visitor has all that the quiz goes by.

// This is more than any length or radius that can be measured in the box.
pub const boundless = 99_999

pub type Millimeters = Int where 0 <= it <= boundless

// A whole trail is from `shortest` to `longest` long. With the magnet at full strength, its radius
// is from `tightest` to `widest`.
pub table Kind | title: Str | article: Str | is_positive: Bool | shortest: Int | longest: Int
    | tightest: Int | widest: Int {
  electron | "Electron" | "an" | false | 0  | boundless | 0   | 80
  positron | "Positron" | "a"  | true  | 0  | boundless | 0   | 80
  muon     | "Muon"     | "a"  | false | 90 | boundless | 85  | boundless
  proton   | "Proton"   | "a"  | true  | 70 | 140       | 100 | 250
  alpha    | "Alpha"    | "an" | true  | 25 | 55        | 280 | boundless
}

pub fn Kind.charge(self) -> F32 {
  if @is_positive { 1 } else { -1 }
}

pub fn Kind.is_light(self) -> Bool { self is :electron | :positron }
