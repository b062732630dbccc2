import shading { vec2 }

fn frozen_on(chamber: Chamber) -> Study {
  var study = Study(progress.nothing)
  study.freeze(chamber)
  study
}

test "Quiz me has nothing to ask once every trail is answered, and leaves the last verdict" {
  var study = frozen_on(Chamber.opening(1))
  loop {
    study.pick_trail()
    asked = study.question() else break
    expect not study.has_nothing_to_ask
    study.guess(asked.maker)
  }

  expect study.has_nothing_to_ask and study.card.named() == Kind.all and study.answer() is not none
}

test "Quiz me's notice goes when she begins a stroke, resumes or freezes another frame" {
  var study = frozen_on(Chamber(1))
  expect not study.has_nothing_to_ask
  study.pick_trail()
  expect study.has_nothing_to_ask

  match each("stroke", "resume", "freeze") {
    "stroke" => study.begin_trace(vec2(10, 170))
    "resume" => study.thaw()
    else => study.freeze(Chamber(1))
  }

  expect not study.has_nothing_to_ask
}
