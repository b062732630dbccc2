// The four experiments, and the evidence for them that the visitor has traced.
import ./measurement { Measurement }
import ./scorecard { Scorecard }

pub type Experiment = stop_an_alpha | pierce_the_lead | andersons_photograph | matter_from_light

fn is_shown_by(experiment: Experiment, found: Measurement) -> Bool {
  kind = found.trail.particle.kind
  match experiment {
    :stop_an_alpha => kind == :alpha and found.clues.stopped_in is not none
    :pierce_the_lead => kind == :muon and found.clues.through().has(:lead)
    :andersons_photograph => kind == :positron and found.sides?.arrow is not none
    :matter_from_light => kind.is_light() and found.clues.made_in is not none
  }
}

// `shown` pairs a trail's id with each experiment that a trace of it has shown. That says what made
// the trail, so it's private, and all that comes out is which experiments are done.
pub type Evidence { shown: Set<(u32, Experiment)> = Set() }

pub fn Evidence.new() -> Evidence { Evidence {} }

pub fn Evidence.note(edit self, found: Measurement) {
  claim every trail: u32 {
    every experiment: Experiment {
      @has(trail, experiment)
        == ((old self).has(trail, experiment) or is_evidence(found, trail, experiment))
    }
  }

  for experiment in Experiment.all {
    if is_shown_by(experiment, found) { @shown.add((found.trail.id, experiment)) }
  }
}

pub fn Evidence.done(self, card: Scorecard) -> List<Experiment> {
  claim every experiment: Experiment { result.has(experiment) == @completes(experiment, card) }

  Experiment.all.filter(experiment => {
    card.answers.any((trail, answer) => answer.is_right() and @shown.has((trail, experiment)))
  })
}

// ## What the claims mean

pub spec fn Evidence.has(self, trail: u32, experiment: Experiment) -> Bool {
  @shown.has((trail, experiment))
}

// One and the same trail has been named rightly, and has shown the evidence.
pub spec fn Evidence.completes(self, experiment: Experiment, card: Scorecard) -> Bool {
  any trail, answer in card.answers { answer.guess == answer.maker and @has(trail, experiment) }
}

// Whether this is a trace of that trail, and shows what the experiment asks for.
pub spec fn is_evidence(found: Measurement, trail: u32, experiment: Experiment) -> Bool {
  (kind, seen) = (found.trail.particle.kind, found.clues)
  found.trail.id == trail and match experiment {
    :stop_an_alpha => kind == :alpha and seen.stopped_in is not none
    :pierce_the_lead => kind == :muon and any one in seen.crossings { one.metal == :lead }
    :andersons_photograph =>
      kind == :positron and seen.crossings.size == 1 and found.sides?.arrow is not none
    :matter_from_light => kind is :electron | :positron and seen.made_in is not none
  }
}
