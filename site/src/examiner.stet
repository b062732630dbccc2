// Chooses among the questions that the quiz allows.
import random
import ./kinds { Kind }
import ./photo { Measurement, Spine }
import ./quiz { Question }
import ./scorecard { Scorecard }

table lookalike_of(kind: Kind) -> Kind {
  :electron => :positron
  :positron => :electron
  :muon     => :proton
  :proton   => :alpha
  :alpha    => :proton
}

// The likeliest mistake is offered if it can be. The other answers are shuffled by the trail's id,
// so tracing a trail again doesn't deal new ones.
pub fn question_about(measurement: Measurement) -> Question? {
  claim if result is some(question) { question.reading == measurement.reading }
  claim if result is some(question) { question.maker == measurement.trail.particle.kind }
  claim if result is not none { photo.show_15_mm_in_one_piece(measurement.knots) }

  maker = measurement.trail.particle.kind
  var candidates = Kind.all.filter(kind => kind != maker), rng = random.new(measurement.trail.id)
  rng.shuffle(edit candidates)
  candidates.sort_by(kind => kind != lookalike_of(maker))
  quiz.ask(measurement.reading, maker, candidates)
}

// Picks the newest trail that makes a question and hasn't been answered, favoring kinds that the
// visitor has yet to name.
pub fn pick(spines: [Spine], card: Scorecard) -> Measurement? {
  claim if result is some(picked) { photo.show_15_mm_in_one_piece(picked.knots) }

  named = card.named()
  spines
    .filter_map(spine => spine.measure_all())
    .filter(found => not card.answers.has(found.trail.id) and question_about(found) is not none)
    .max_by(found => (not named.has(found.trail.particle.kind), found.trail.id))
}
