// Puts readings into words.
import ../clues { Clues }
import ../kinds { Kind, boundless }
import ../reading { Field, Reading, curl_of_positive }
import ../sides { Sides }

const too_little = "Too little of the trail shows in one piece."

pub fn magnet(field: Field) -> Text {
  if field == 0 { return "off" }
  "{field.abs()}% {if field > 0 { "toward you" } else { "away from you" }}"
}

pub fn length(reading: Reading) -> Text {
  if reading.is_whole { "{reading.length} mm, end to end" } else { "at least {reading.length} mm" }
}

// A measured radius may have been rounded to 0, but no curve is that tight.
fn measured(size: Int) -> Text {
  if size == 0 { "under 1 mm" } else { "{size} mm" }
}

pub fn radius(reading: Reading) -> Text {
  if reading.bend == :unknown or not reading.is_magnet_useful() { return "unknown" }
  size = reading.full_field_radius()
  figure = if reading.bend is :radius(_) { measured(size) } else { "over {size} mm" }
  "{figure} at full magnet"
}

pub fn radius_as_seen(reading: Reading) -> Text {
  if reading.bend == :unknown { return too_little }
  if not reading.is_magnet_useful() { return "The magnet was too weak when it passed." }
  seen = if reading.bend is :radius(size) {
    "It measures {measured(size)}"
  } else {
    "It looks straight"
  }

  "{seen} with the magnet at {reading.field.abs()}%."
}

pub fn turning(reading: Reading) -> Text {
  if reading.is_magnet_useful() and reading.curl is some(curl) {
    "{curl.name} as it slows"
  } else {
    "unknown"
  }
}

pub fn turning_hint(reading: Reading) -> Text {
  if reading.bend == :unknown or not reading.is_magnet_useful() { return "" }
  if reading.curl is none { return "That takes a wide curl that clearly tightens." }
  "In the field it met, positive charges turn {curl_of_positive(reading.field).name}."
}

// This is empty if there's nothing to say.
pub fn plates(seen: Clues) -> Text {
  through = seen.through().map(metal => "Through {metal.name}")
  ends = seen.ends_at().map(metal => "Ends at {metal.name}")
  (through + ends).join(" · ")
}

pub fn both_sides(found: Sides) -> Text {
  radii =
    "Its sides have radii of {measured(found.wider)} and {measured(found.tighter)} at full magnet."
  if found.arrow is none { return radii }
  "{radii} The plate slowed it, so the arrow points to the tighter side."
}

// A range in the field guide.
pub fn span(least: Int, most: Int) -> Text {
  match (least, most) {
    (0, kinds.boundless) => "varies"
    (0, _) => "up to {most} mm"
    (_, kinds.boundless) => "{least}+ mm"
    else => "{least}–{most} mm"
  }
}

// What to try when a trail makes no question.
pub fn advice(reading: Reading) -> Text {
  if reading.bend == :unknown {
    "{too_little} Trace more of it, or try a longer or fresher trail."
  } else if Kind.all.any(kind => reading.objection_to(kind) is not none) {
    "These figures could mislead you, since the trail has drifted, or its particle was slowed or knocked about. Try another."
  } else if reading.is_magnet_useful() {
    "Any kind could have left this much. Trace more of it, or try a longer trail."
  } else {
    "Any kind could have left this much. Turn up the magnet, and catch another."
  }
}
