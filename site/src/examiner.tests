import shading { vec2 }
import ./chamber { Chamber }
import ./particle { Particle }
import ./reading { Field }
import ./scorecard { Answer }

test "each of the opening's trails is offered once" {
  spines = photo.spines_in(Chamber.opening(1))
  var card = Scorecard()
  while pick(spines, card) is some(found) {
    maker = found.trail.particle.kind
    expect not card.answers.has(found.trail.id)
    card.record(found.trail.id, Answer { guess: maker, maker })
  }

  expect card.named() == Kind.all
}

test "a spiral is asked about with both of the light particles" {
  spiral = photo.spines_in(Chamber.opening(1))[0].measure_all() else panic("it doesn't show")
  expect question_about(spiral)?.choices() is some([:electron, :positron, _])
}

test "an empty chamber has nothing to ask" {
  expect pick(photo.spines_in(Chamber(1)), Scorecard()) is none
}

// All of a trail that began at (150, 60), heading right, half a second ago.
fn measure_fresh(kind: Kind, range: F32, field: Field, seed: Int) -> Measurement {
  var chamber = Chamber(seed)
  chamber.field = field
  chamber.admit(Particle { kind, at: vec2(150, 60), heading: vec2(1, 0), range })
  for _ in 0..30 { chamber.settle() }
  photo.spines_in(chamber)[0].measure_all() else panic("it doesn't show")
}

test "a tight coil has a measured radius, and makes a question" {
  (kind, field) = each((Kind.electron, 80), (Kind.positron, -100))
  for seed in 0..100 {
    coil = measure_fresh(kind, 40, field, seed)
    expect coil.reading.bend is :radius(1..=10)
    expect question_about(coil) is some(question) and question.choices().has(kind)
  }
}

test "an alpha looks straight, and makes a question" {
  for seed in 0..100 {
    alpha = measure_fresh(:alpha, 46, 80, seed)
    expect alpha.reading.is_whole and 43 <= alpha.reading.length <= 45
    expect alpha.reading.bend is :wider_than(_) and question_about(alpha) is not none
  }
}
