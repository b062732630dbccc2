// Puts readings into words.
import ../reading { Field, Reading, curl_of_positive }

pub fn magnet(field: Field) -> Text {
  if field == 0 { return "off" }
  "{field.abs()}% {if field > 0 { "toward you" } else { "away from you" }}"
}

pub fn length(reading: Reading) -> Text {
  if reading.is_whole { "{reading.length} mm, end to end" } else { "at least {reading.length} mm" }
}

fn over(reading: Reading) -> Str {
  if reading.bend is :wider_than(_) { "over " } else { "" }
}

pub fn radius(reading: Reading) -> Text {
  if not reading.is_magnet_useful() { return "unknown" }
  "{over(reading)}{reading.full_field_radius()} mm at full magnet"
}

pub fn radius_as_seen(reading: Reading) -> Text {
  if not reading.is_magnet_useful() { return "The magnet was too weak when it passed." }
  seen = if reading.bend is :radius(size) { "It measures {size} mm" } else { "It looks straight" }
  "{seen} with the magnet at {reading.field.abs()}%."
}

pub fn turning(reading: Reading) -> Text {
  if reading.is_magnet_useful() and reading.curl is some(curl) {
    "{curl.name} as it slows"
  } else {
    "unknown"
  }
}

pub fn turning_hint(reading: Reading) -> Text {
  if not reading.is_magnet_useful() { return "" }
  if reading.curl is none { return "Neither end is clearly tighter than the other." }
  "In this field, positive charges turn {curl_of_positive(reading.field).name}."
}
