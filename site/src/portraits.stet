// How each kind is presented: its color, a sketch of its trail as an SVG path, and any remark.
import shading { Rgb, rgb }
import ./kinds { Kind }

// style.css has the same colors, for text.
pub table color_of(kind: Kind) -> Rgb {
  :electron => rgb(0.1, 0.62, 1)
  :positron => rgb(1, 0.2, 0.5)
  :muon     => rgb(0.3, 1, 0.35)
  :proton   => rgb(1, 0.25, 0.08)
  :alpha    => rgb(1, 0.68, 0.1)
}

pub table sketch_of(kind: Kind) -> Literal {
  :electron => "M3 27C25 33 42 24 39 13C36 1 18 2 18 13C18 22 31 22 31 14C31 9 24 9 25 14"
  :positron => "M45 27C23 33 6 24 9 13C12 1 30 2 30 13C30 22 17 22 17 14C17 9 24 9 23 14"
  :muon     => "M2 3L46 29"
  :proton   => "M6 25Q20 9 42 9"
  :alpha    => "M16 20L32 12"
}

// What the field guide says beside a kind's figures, if they'd mislead by themselves.
pub table remark_on(kind: Kind) -> Str? {
  :muon => "Most cross almost straight. A slow one bends like a proton."
  else  => none
}
