// What she's told once she has answered: whether she was right, why not, what the plates did, and
// where the particle came from.
import ../bench { always_stops }
import ../clues { Clues }
import ../kinds { Kind }
import ../measurement { Measurement }
import ../particle { Particle }
import ../reading { Objection }
import ../scorecard { Answer }

pub view Verdict(answer: Answer, measurement: Measurement) {
  (maker, told) = (answer.maker, plate_story(measurement.clues, answer))

  <h2 class="verdict kind-{maker.name}">
    "{if answer.is_right() { "Yes," } else { "No, it was" }} {one(maker)}"
  </h2>
  if not answer.is_right() and measurement.reading.objection_to(answer.guess) is some(reason) {
    <p class="objection">{objection(reason, answer.guess)}</p>
  }
  if not told.is_empty() { <p class="plate-story">{told.join(" ")}</p> }
  <p>{story_of(measurement.trail.particle)}</p>
}

fn one(kind: Kind) -> Text { "{kind.article} {kind.name}" }

pub fn objection(reason: Objection, kind: Kind) -> Text {
  match reason {
    :too_long => "It's too long for {one(kind)}, which stops within {kind.longest} mm."
    :too_short => "It's too short for {one(kind)}, which goes at least {kind.shortest} mm."
    :too_straight => "It's too straight for {one(kind)}, whose radius is at most {kind.widest} mm."
    :too_bent => "It's too bent for {one(kind)}, whose radius is at least {kind.tightest} mm."
    :curls_the_other_way => "It turns the wrong way for {one(kind)}."
  }
}

// What the plates had to do with it, in sentences that are kept back until she has answered.
pub fn plate_story(seen: Clues, answer: Answer) -> List<Text> {
  var told = List<Text>()
  barrier = seen.through().last_where(metal => always_stops(metal, answer.guess))
  if not answer.is_right() and barrier is some(metal) {
    told.push("The {metal.name} would have stopped {one(answer.guess)}.")
  }

  if seen.made_in is some(metal) { told.push("A gamma ray made it in the {metal.name}.") }
  if seen.began_in is some(metal) { told.push("It began in the {metal.name}.") }
  if seen.stopped_in is some(metal) { told.push("The {metal.name} stopped it.") }
  told
}

// This goes by where the particle really began, so it's true whatever the trace shows. It names no
// plate, since only the Plate line's sentences do that.
pub fn story_of(particle: Particle) -> Str { story(particle.kind, particle.origin is :plate(_)) }

table story(kind: Kind, began_in_plate: Bool) -> Str {
  :electron | _     => "It's so light that the magnet winds it up, and every atom nudges it."
  :positron | _     => "It's antimatter. Carl Anderson found it in 1932, with a cloud chamber and a lead plate."
  :muon     | _     => "A cosmic ray made it high in the air, and it came straight through the roof."
  :proton   | false => "It's the nucleus of a hydrogen atom, knocked out of the vapor by an unseen neutron."
  :proton   | true  => "It's the nucleus of a hydrogen atom, knocked loose by an unseen neutron."
  :alpha    | _     => "It's a helium nucleus, so heavy and slow that a few centimeters of air stop it."
}
