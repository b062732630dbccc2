import shading { vec2 }
import ./bench { Bench }

fn stroke(edit visit: Visit, from: Vec2, to: Vec2) {
  visit.press(from)
  visit.move(to)
  visit.release()
}

test "an answer that isn't listed isn't scored, and leaves the question open" {
  var visit = Visit(1)
  expect visit.quiz_me()
  listed = visit.study.question()?.choices() else panic("nothing was asked")

  kind = each(Kind.all)
  visit.guess(kind)
  expect visit.study.answer()?.guess == if listed.has(kind) { some(kind) } else { none }
  expect (visit.study.question() is none) == listed.has(kind)
}

test "nothing is asked or scored until the pen is lifted" {
  var visit = Visit(1)
  visit.toggle_freeze()
  visit.press(vec2(90, 150))
  visit.move(vec2(136, 150))
  visit.guess(:alpha)
  expect visit.study.question() is none and visit.study.card.answers.size == 0

  visit.release()
  visit.guess(:alpha)
  expect visit.study.card.named() == [:alpha]
}

test "freezing lets go of a plate, which goes home if it was outside the box" {
  var visit = Visit(1)
  visit.press(vec2(112, 222))
  visit.move(vec2(-10, 90))
  expect visit.chamber.bench.pieces != Bench().pieces

  visit.toggle_freeze()
  visit.move(vec2(150, 90))
  expect visit.chamber.bench.pieces == Bench().pieces and visit.study.is_frozen()
}

test "in a frozen frame a plate in the box is traced over, and one on the bench resumes" {
  var visit = Visit(1)
  stroke(edit visit, vec2(112, 222), vec2(150, 90))
  visit.toggle_freeze()
  stroke(edit visit, vec2(158, 90), vec2(139, 31))
  expect visit.study.measured?.trail.particle.kind == :muon

  visit.press(vec2(112, 236))
  expect not visit.study.is_frozen() and visit.study.measured is none
}

// This proton has drifted, so all of it would mislead, but its first half doesn't.
test "Quiz me doesn't take away a question about part of a trail, when it has none of its own" {
  var visit = Visit(0)
  for _ in 0..270 { visit.tick() }
  while visit.quiz_me() {
    visit.guess(visit.study.question()?.maker else panic("it didn't ask"))
  }

  stroke(edit visit, vec2(202, 87), vec2(208, 51))
  asked = visit.study.question() else panic("the stroke made no question")
  expect visit.quiz_me() and visit.study.question() == asked
}
