import ./chamber { Chamber }
import ./scorecard { Answer }

test "each of the opening's trails is offered once" {
  spines = photo.spines_in(Chamber.opening(1))
  var card = Scorecard()
  while pick(spines, card) is some(found) {
    maker = found.trail.particle.kind
    expect not card.answers.has(found.trail.id)
    card.record(found.trail.id, Answer { guess: maker, maker })
  }

  expect card.named() == Kind.all
}

test "a spiral is asked about with both of the light particles" {
  spiral = photo.spines_in(Chamber.opening(1))[0].measure_all() else panic("it doesn't show")
  expect question_about(spiral)?.choices() is some([:electron, :positron, _])
}

test "an empty chamber has nothing to ask" {
  expect pick(photo.spines_in(Chamber(1)), Scorecard()) is none
}
