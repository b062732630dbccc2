import math { pi }
import shading { direction, vec2 }
import ./bench { Bench }
import ./helpers/setups {
  chamber_with, falling_alpha, falling_electron, fast_muon, middle, send, top_metal, wait_ticks,
}
import ./measurement { Measurement, measure_all }
import ./particle { Particle }
import ./views/verdict { plate_story, story_of }
import ./views/wording

const finger = 1

fn stroke(edit visit: Visit, from: Vec2, to: Vec2) {
  visit.press(finger, from)
  visit.move(finger, to)
  visit.release(finger)
}

test "an answer that isn't listed isn't scored, and leaves the question open" {
  var visit = Visit(1)
  visit.quiz_me()
  listed = visit.study.question()?.choices() else panic("nothing was asked")

  kind = each(Kind.all)
  visit.guess(kind)
  expect visit.study.answer()?.guess == if listed.has(kind) { some(kind) } else { none }
  expect (visit.study.question() is none) == listed.has(kind)
}

test "nothing is asked or scored until the pen is lifted" {
  var visit = Visit(1)
  visit.toggle_freeze()
  visit.press(finger, vec2(90, 150))
  visit.move(finger, vec2(136, 150))
  visit.guess(:alpha)
  expect visit.study.question() is none and visit.study.card.answers.size == 0

  visit.release(finger)
  visit.guess(:alpha)
  expect visit.study.card.named() == [:alpha]
}

test "freezing lets go of a plate, which goes home if it was outside the box" {
  var visit = Visit(1)
  visit.press(finger, vec2(112, 222))
  visit.move(finger, vec2(-10, 90))
  expect visit.chamber.bench.pieces() != Bench().pieces()

  visit.toggle_freeze()
  visit.move(finger, vec2(150, 90))
  expect visit.chamber.bench.pieces() == Bench().pieces() and visit.study.is_frozen()
}

test "in a frozen frame a plate in the box is traced over, and one on the bench resumes" {
  var visit = Visit(1)
  stroke(edit visit, vec2(112, 222), vec2(150, 90))
  visit.toggle_freeze()
  stroke(edit visit, vec2(158, 90), vec2(139, 31))
  expect visit.study.measured?.trail.particle.kind == :muon

  visit.press(finger, vec2(112, 236))
  expect not visit.study.is_frozen() and visit.study.measured is none
}

// This proton has drifted, so all of it would mislead, but its first half doesn't.
test "Quiz me doesn't take away a question about part of a trail, when it has none of its own" {
  var visit = Visit(0)
  for _ in 0..270 { visit.tick() }
  loop {
    visit.quiz_me()
    visit.guess(visit.study.question()?.maker else break)
  }

  stroke(edit visit, vec2(202, 87), vec2(208, 51))
  asked = visit.study.question() else panic("the stroke made no question")
  visit.quiz_me()
  expect visit.study.question() == asked and not visit.study.has_nothing_to_ask
}

// ## Plates and experiments

fn frozen_after(take chamber: Chamber, particles: [Particle]) -> Visit {
  var visit = Visit { chamber }
  freeze_after(edit visit, particles)
  visit
}

fn freeze_after(edit visit: Visit, particles: [Particle]) {
  visit.study.thaw()
  send(edit visit.chamber, particles)
  visit.toggle_freeze()
}

// Draws the pen along the newest trail of this kind, for as long as that stays above `floor`.
fn draw_along(edit visit: Visit, kind: Kind, floor: F32 = 180) {
  spines = copy visit.study.frame else panic("it isn't frozen")
  spine = spines.last_where(one => one.trail.particle.kind == kind and one.trail.length > 15)
    else panic("there's no such trail")
  visit.press(finger, spine.knots[0].at)
  for knot in spine.knots {
    if knot.at.y > floor { break }
    visit.move(finger, knot.at)
  }
}

fn trace_trail(edit visit: Visit, kind: Kind, floor: F32 = 180) {
  draw_along(edit visit, kind, floor: floor)
  visit.release(finger)
}

fn traced(visit: Visit) -> Measurement { visit.study.measured else panic("nothing is traced") }

fn plate_line(visit: Visit) -> Text { wording.plates(traced(visit).clues) }

fn told(visit: Visit) -> List<Text> {
  plate_story(traced(visit).clues, visit.study.answer() else panic("it isn't answered"))
}

fn done(visit: Visit) -> List<Experiment> { visit.study.experiments_done() }

fn score(visit: Visit) -> (Int, Int) { (visit.study.card.right_count(), visit.study.card.total()) }

test "a muon through lead pierces it once it's named, and a second one adds nothing" {
  var visit = frozen_after(chamber_with(:plate(:lead)), [fast_muon])
  trace_trail(edit visit, :muon)
  expect plate_line(visit) == "Through lead" and traced(visit).sides is none
  expect done(visit).is_empty()

  visit.guess(:muon)
  expect done(visit) == [:pierce_the_lead] and score(visit) == (1, 1)

  visit.call_shower()
  wait_ticks(edit visit.chamber, 600)
  freeze_after(edit visit, [fast_muon])
  trace_trail(edit visit, :muon)
  visit.guess(:muon)
  expect plate_line(visit) == "Through lead"
  expect done(visit) == [:pierce_the_lead] and score(visit) == (2, 2)
}

test "the evidence may come after the name, and counts when the pen is lifted" {
  var visit = frozen_after(chamber_with(:plate(:lead)), [fast_muon])
  trace_trail(edit visit, :muon, floor: 57)
  visit.guess(:muon)
  expect plate_line(visit) == "" and done(visit).is_empty() and score(visit) == (1, 1)

  draw_along(edit visit, :muon)
  expect done(visit).is_empty()
  visit.release(finger)
  expect done(visit) == [:pierce_the_lead] and score(visit) == (1, 1)
}

test "evidence is kept for a later trace of the same trail, even in another frame, but not of another" {
  var visit = frozen_after(chamber_with(:plate(:lead)), [fast_muon])
  trace_trail(edit visit, :muon)

  is_another = each(false, true)
  freeze_after(
    edit visit,
    if is_another { [Particle { ..fast_muon, at: vec2(120, 0) }] } else { [] },
  )
  trace_trail(edit visit, :muon, floor: 57)
  visit.guess(:muon)
  expect plate_line(visit) == "" and score(visit) == (1, 1)
  expect done(visit) == if is_another { [] } else { [:pierce_the_lead] }
}

test "a muon that was called a proton hears of the lead, and never ticks anything" {
  var visit = frozen_after(chamber_with(:plate(:lead)), [fast_muon])
  trace_trail(edit visit, :muon)
  visit.guess(:proton)
  expect told(visit) == ["The lead would have stopped a proton."]

  trace_trail(edit visit, :muon)
  visit.guess(:muon)
  expect done(visit).is_empty() and score(visit) == (0, 1)
}

test "lead that's dragged across a muon's trail, or moved by 1 mm, is just a break in it" {
  was_there = each(false, true)
  var visit = Visit { chamber: if was_there { chamber_with(:plate(:lead)) } else { Chamber(1) } }
  send(edit visit.chamber, [fast_muon])
  stroke(edit visit, if was_there { middle } else { vec2(112, 236) }, middle + vec2(1, 0))
  visit.toggle_freeze()
  trace_trail(edit visit, :muon)
  expect plate_line(visit) == "" and traced(visit).knots.any(knot => knot.is_past_cover)

  visit.guess(:muon)
  expect done(visit).is_empty() and score(visit) == (1, 1)
}

fn with_alpha_from(height: F32) -> Visit {
  chamber = chamber_with(:plate(:aluminum), field: 100)
  var visit = frozen_after(chamber, [falling_alpha(height)])
  trace_trail(edit visit, :alpha)
  visit
}

test "an alpha from 40 mm above the aluminum is stopped by it, and one from 20 makes no question" {
  var far = with_alpha_from(40), near = with_alpha_from(20)
  expect plate_line(far) == "Ends at aluminum" and traced(far).reading.length is 33..=37
  far.guess(:alpha)
  expect told(far) == ["The aluminum stopped it."] and done(far) == [:stop_an_alpha]

  expect plate_line(near) == "Ends at aluminum" and near.study.question() is none
  near.guess(:alpha)
  expect done(near).is_empty() and score(near) == (0, 0)
}

test "an alpha that began in a plate ends at it too, but wasn't stopped" {
  chamber = chamber_with(:plate(:aluminum), field: 100)
  var visit = frozen_after(chamber, [Particle { ..falling_alpha(-0.5), range: 55 }])
  trace_trail(edit visit, :alpha)
  visit.guess(:alpha)
  expect plate_line(visit) == "Ends at aluminum" and told(visit) == ["It began in the aluminum."]
  expect done(visit).is_empty() and score(visit) == (1, 1)
}

test "a positron with its arrow is Anderson's photograph, and its mirror image isn't" {
  (kind, start, heading) = each(
    (Kind.positron, vec2(130, 40), vec2(0.85, 0.53)),
    (Kind.electron, vec2(130, 140), vec2(0.85, -0.53)),
  )

  var visit =
    frozen_after(chamber_with(:plate(:copper)), [Particle { kind, at: start, heading, range: 420 }])
  visit.quiz_me()
  expect visit.study.question() is not none and plate_line(visit).starts_with("Through copper")
  expect traced(visit).sides?.arrow is some(arrow) and (arrow.to.y > 90) == (kind == :positron)
  expect done(visit).is_empty()

  visit.guess(kind)
  expect done(visit) == if kind == :positron { [:andersons_photograph] } else { [] }
  expect score(visit) == (1, 1)
}

test "either of a pair from the lead is matter from light" {
  var visit = frozen_after(chamber_with(:plate(:lead)), setups.escaping_pair())
  kind = each(Kind.electron, Kind.positron)
  trace_trail(edit visit, kind)
  expect plate_line(visit) == "Ends at lead" and done(visit).is_empty()

  visit.guess(kind)
  expect told(visit) == ["A gamma ray made it in the lead."]
  expect done(visit) == [:matter_from_light]
}

test "an electron that the lead stopped has the same Plate line, and ticks nothing" {
  var visit = frozen_after(chamber_with(:plate(:lead)), [falling_electron])
  trace_trail(edit visit, :electron)
  visit.guess(:electron)
  expect plate_line(visit) == "Ends at lead" and told(visit) == ["The lead stopped it."]
  expect done(visit).is_empty() and score(visit) == (1, 1)
}

// ## Where it came from

test "a muon from the sky has no Plate line at lead that reaches the lid, and goes through lower lead" {
  for (depth, line) in [(2, ""), (30, "Through lead")] {
    var visit = frozen_after(chamber_with(:plate(:lead), at: vec2(150, F32(depth))), [fast_muon])
    trace_trail(edit visit, :muon)
    expect visit.study.question() is not none and plate_line(visit) == line

    visit.guess(:muon)
    expect told(visit).is_empty()
  }
}

test "in 100 showers on lead that reaches the lid, nothing from the sky is said to begin in it" {
  set_time_limit(5m)
  (depth, tilt) = each((2, 0), (10, 17), (40, 90))
  (at, heading) = (vec2(150, F32(depth)), direction(F32(tilt) * pi / 180))
  var traced_from_lead = 0
  for seed in 0..100 {
    var chamber = chamber_with(:plate(:lead), at: at, heading: heading, seed: seed)
    chamber.call_shower()
    from_sky = chamber.trails.filter(trail => trail.particle.at.y == 0)
    expect from_sky.size == 15

    wait_ticks(edit chamber, 60)
    for spine in photo.spines_in(chamber) {
      entering = from_sky.first_where(trail => trail.id == spine.trail.id) else continue
      found = measure_all(spine) else continue
      expect found.clues.began_in is none and found.clues.made_in is none
      if top_metal(chamber.bench, entering.particle.at) == :lead { traced_from_lead += 1 }
    }
  }

  expect traced_from_lead >= 15
}

test "a pair that's made in lead at the lid is still matter from light" {
  chamber = chamber_with(:plate(:lead), at: vec2(150, 2))
  var visit = frozen_after(chamber, setups.pair_from_plate(chamber, 748))
  kind = each(Kind.electron, Kind.positron)
  trace_trail(edit visit, kind)
  expect plate_line(visit) == "Ends at lead"

  visit.guess(kind)
  expect told(visit).first() == "A gamma ray made it in the lead."
  expect done(visit) == [:matter_from_light]
}

const falling_proton = Particle {
  kind: :proton,
  at: vec2(150, 60),
  heading: vec2(0, 1),
  range: 110,
}

test "a proton that began in the aluminum is said to, and didn't come out of the vapor" {
  var visit = frozen_after(chamber_with(:plate(:aluminum), at: vec2(150, 60)), [falling_proton])
  trace_trail(edit visit, :proton)
  expect plate_line(visit) == "Ends at aluminum"

  visit.guess(:proton)
  expect told(visit) == ["It began in the aluminum."]
  expect not story_of(traced(visit).trail.particle).contains("vapor")
}

// ## Carrying on

fn reloaded(visit: Visit) -> Visit { Visit(2, kept: visit.study.progress()) }

fn asked_about(edit visit: Visit) -> Kind {
  visit.quiz_me()
  visit.study.question()?.maker else panic("it didn't ask")
}

test "a new chamber's trails are all open, though they have the ids of those that she answered" {
  var visit = Visit(1)
  for round in 1..=3 {
    for _ in Kind.all {
      maker = asked_about(edit visit)
      visit.guess(maker)
    }

    visit = reloaded(visit)
    expect score(visit) == (5 * round, 5 * round) and visit.study.card.named() == Kind.all
  }
}

test "Quiz me leaves a kind that was named before the reload until last" {
  var visit = Visit(1)
  first = asked_about(edit visit)
  visit.guess(first)

  visit = reloaded(visit)
  for turn in 1..=5 {
    maker = asked_about(edit visit)
    expect (maker == first) == (turn == 5)
    visit.guess(maker)
  }
}

test "an experiment is carried over a reload, and counts once beside those that come after" {
  var visit = with_alpha_from(40)
  visit.guess(:alpha)
  visit = reloaded(visit)
  expect done(visit) == [:stop_an_alpha] and score(visit) == (1, 1)

  for right in 2..=3 {
    visit.chamber = chamber_with(:plate(:lead))
    freeze_after(edit visit, [fast_muon])
    trace_trail(edit visit, :muon)
    visit.guess(:muon)
    expect done(visit) == [:stop_an_alpha, :pierce_the_lead] and score(visit) == (right, right)
    visit = reloaded(visit)
  }
}

test "evidence and a right answer don't add up across a reload, though the trails share an id" {
  is_named_first = each(false, true)
  var visit = Visit(1)
  for is_named in [is_named_first, not is_named_first] {
    visit.chamber = chamber_with(:plate(:lead))
    freeze_after(edit visit, [fast_muon])
    trace_trail(edit visit, :muon, floor: if is_named { 57 } else { 180 })
    if is_named { visit.guess(:muon) }
    expect traced(visit).trail.id == 1 and done(visit).is_empty()
    visit = reloaded(visit)
  }

  expect done(visit).is_empty() and score(visit) == (1, 1)
}
