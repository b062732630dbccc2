// Chooses among the questions that the quiz allows.
import random
import ./breaks
import ./kinds { Kind }
import ./measurement { Measurement, measure_all }
import ./photo { Spine }
import ./quiz { Question }
import ./scorecard { Scorecard }
import ./trail { Trail }

table lookalike_of(kind: Kind) -> Kind {
  :electron => :positron
  :positron => :electron
  :muon     => :proton
  :proton   => :alpha
  :alpha    => :proton
}

pub fn question_about(measurement: Measurement) -> Question? {
  claim if result is some(question) { question.reading == measurement.reading }
  claim if result is some(question) { question.maker == measurement.trail.particle.kind }
  claim (result is not none) == makes_question(measurement)

  maker = measurement.trail.particle.kind
  quiz.ask(measurement.reading, maker, wrong_answers(maker, measurement.trail.id))
}

// The likeliest mistake comes first. The other answers are shuffled by the trail's id, so tracing a
// trail again doesn't deal new ones.
fn wrong_answers(maker: Kind, trail: u32) -> List<Kind> {
  claim every kind: Kind { kind == maker or result.has(kind) }

  var kinds = Kind.all.filter(kind => kind != maker), rng = random.new(trail)
  rng.shuffle(edit kinds)
  kinds.sort_by(kind => kind != lookalike_of(maker))
  kinds
}

// Picks the newest trail that makes a question and hasn't been answered, favoring kinds that the
// visitor has yet to name.
pub fn pick(spines: [Spine], card: Scorecard) -> Measurement? {
  // What it picks is all that shows of one trail, and makes a new question.
  claim if result is some(picked) {
    makes_question(picked) and not card.answers.has(picked.trail.id)
  }

  claim if result is some(picked) {
    any spine in spines { identical(measure_all(spine), some(picked)) }
  }

  // If any trail would do, it picks one, and passes over none that should come first.
  claim every spine in spines {
    if measure_all(spine) is some(other)
        and makes_question(other)
        and not card.answers.has(other.trail.id) {
      result is some(picked) and not comes_before(other.trail, picked.trail, card.named())
    }
  }

  named = card.named()
  measured = spines.filter_map(spine => measure_all(spine))

  // The proof that it passes over no trail needs this step, and the one after the filter.
  prove every spine in spines {
    if measure_all(spine) is some(found) {
      any one in measured { identical(one, found) }
    }
  }

  // Without this step, the proof that it picks one of the spines takes a long search.
  prove every found in measured {
    any spine in spines { identical(measure_all(spine), some(found)) }
  }

  open = measured.filter(
    found => not card.answers.has(found.trail.id) and question_about(found) is not none
  )
  prove every found in measured {
    if makes_question(found) and not card.answers.has(found.trail.id) {
      any one in open { identical(one, found) }
    }
  }

  open.max_by(found => (not named.has(found.trail.particle.kind), found.trail.id))
}

// Enough of it shows, and its reading fits its own entry in the guide, and rules out another.
pub spec fn makes_question(found: Measurement) -> Bool {
  breaks.show_a_bend(found.knots)
    and found.reading.fits(found.trail.particle.kind)
    and any kind: Kind { found.reading.objection_to(kind) is not none }
}

spec fn comes_before(trail: Trail, other: Trail, named: [Kind]) -> Bool {
  (is_named, is_other_named) = (named.has(trail.particle.kind), named.has(other.particle.kind))
  if is_named == is_other_named { trail.id > other.id } else { is_other_named }
}
