import shading { direction, vec2 }
import ./chamber { Chamber }
import ./helpers/setups { chamber_with, empty_chamber, fast_muon, spine_after, wait_ticks, whole }
import ./measurement { measure }
import ./particle { Particle }
import ./photo { Knot }
import ./reading { Reading }
import ./scorecard { Answer }
import ./tracing { Tracing }
import ./trail { Trail }
import ./views/verdict
import ./views/wording

test "each of the opening's trails is offered once" {
  spines = photo.spines_in(Chamber.opening(each(0..20)))
  var card = Scorecard()
  while pick(spines, card) is some(found) {
    maker = found.trail.particle.kind
    expect not card.answers.has(found.trail.id)
    card.record(found.trail.id, Answer { guess: maker, maker })
  }

  expect card.named() == Kind.all
  expect spines[..5].all(spine => card.answers.has(spine.trail.id))
}

test "a spiral is asked about with both of the light particles" {
  spiral = whole(photo.spines_in(Chamber.opening(1))[0])
  expect question_about(spiral)?.choices() is some([:electron, :positron, _])
}

test "an empty chamber has nothing to ask" {
  expect pick(photo.spines_in(Chamber(1)), Scorecard()) is none
}

const slow_electron = Particle {
  kind: :electron,
  at: vec2(150, 60),
  heading: vec2(1, 0),
  range: 40,
}

test "a tight coil has a measured radius, and makes a question" {
  (kind, field) = each((Kind.electron, 80), (Kind.positron, -100))
  for seed in 0..100 {
    chamber = empty_chamber(field: field, seed: seed)
    coil = whole(spine_after(chamber, Particle { ..slow_electron, kind }, ticks: 30))
    expect coil.reading.bend is :radius(1..=10)
    expect question_about(coil) is some(question) and question.choices().has(kind)
  }
}

// Its halves are measured here, so a hint that said they were alike would be false.
test "a small coil that plainly tightens is only told what a turning takes" {
  var tightening = 0
  for seed in 0..100 {
    chamber = empty_chamber(field: 90, seed: seed)
    spine = spine_after(chamber, Particle { ..slow_electron, range: 65 }, ticks: 30)
    size = spine.knots.size
    some(:radius(outer)) = measure(spine, 0, size / 2)?.reading.bend else continue
    some(:radius(inner)) = measure(spine, size / 2, size - 1)?.reading.bend else continue
    if outer < inner * 2 { continue }

    tightening += 1
    hint = wording.turning_hint(whole(spine).reading)
    expect hint == "That takes a wide curl that clearly tightens."
  }

  expect tightening >= 10
}

test "an alpha looks straight, and makes a question" {
  particle = Particle { kind: :alpha, at: vec2(150, 60), heading: vec2(1, 0), range: 46 }
  for seed in 0..100 {
    alpha = whole(spine_after(Chamber(seed), particle, ticks: 30))
    expect alpha.reading.is_whole and 43 <= alpha.reading.length <= 45
    expect alpha.reading.bend is :wider_than(_) and question_about(alpha) is not none
  }
}

fn expect_too_little(found: Measurement) {
  expect question_about(found) is none
  expect wording.radius(found.reading) == "unknown" and wording.turning(found.reading) == "unknown"
  expect wording.advice(found.reading).starts_with("Too little of the trail shows in one piece.")
}

test "a trail that has all but faded makes no question" {
  set_time_limit(2m)
  for seed in 0..10 {
    var chamber = Chamber.opening(seed)
    wait_ticks(edit chamber, 330)
    for found in photo.spines_in(chamber).filter_map(spine => measure_all(spine)) {
      if found.reading.length < 15 { expect_too_little(found) }
    }
  }
}

test "three specks of a spiral make no question" {
  spiral = photo.spines_in(Chamber.opening(1))[1]
  specks = Spine { ..spiral, knots: spiral.knots.filter(knot => knot.stretch is 20 | 30 | 40) }
  expect_too_little(whole(specks))
  expect pick([specks], Scorecard()) is none
}

// Pieces of an electron's trail, each 9 mm long, on the four sides of a square.
fn four_scraps() -> Spine {
  var knots = List<Knot>(), heading = vec2(1, 0), at = vec2(100, 50)
  for side in 0..4 {
    for k in 0..4 {
      knots.push(Knot { stretch: side * 6 + k, at: at + heading * F32(k * 3) })
    }

    (at, heading) = (at + heading * 18, heading.perpendicular())
  }

  Spine { ..photo.spines_in(Chamber.opening(1))[0], knots }
}

test "separate scraps add up to a length, but not to a question" {
  scraps = four_scraps()
  found = whole(scraps)
  expect wording.length(found.reading) == "at least 36 mm"
  expect_too_little(found)
  expect pick([scraps], Scorecard()) is none
}

// Traces this many millimeters in the middle of the opening electron's outer turn.
fn trace_outer_turn(seed: Int, length: Int) -> Measurement {
  spines = photo.spines_in(Chamber.opening(seed))
  var tracing = Tracing()
  for along in 120..=120 + length {
    (from, to) = (spines[0].knots[along / 3], spines[0].knots[along / 3 + 1])
    tracing.extend(from.at.mix(to.at, F32(along % 3) / 3), spines)
  }

  tracing.measure(spines) else panic("nothing was traced")
}

test "only the traced part of a long trail counts toward a question" {
  seed = each(0..10)
  expect_too_little(trace_outer_turn(seed, 10))

  enough = trace_outer_turn(seed, 40)
  expect enough.reading.bend is :radius(_)
  expect question_about(enough) is some(question) and question.choices().has(:electron)
}

// An electron's coil, with knots `step` millimeters apart in those stretches that show.
fn coil_showing(stretches: [Bool], step: F32) -> Spine {
  particle = Particle { ..slow_electron, range: 9, field: 80 }
  var knots = List<Knot>(), at = particle.at
  for stretch, shows in stretches {
    if shows { knots.push(Knot { stretch, at }) }
    at += direction(F32(stretch) * -0.5) * step
  }

  Spine { trail: Trail { id: 1, particle, born: 0 }, knots }
}

type Run = Int where 1 <= it <= 8
type Runs = List<(Run, Run)> where it.size <= 5

test "however a trail is broken and traced, it takes 15 mm in one piece" (runs: Runs) {
  stretches = runs.flat_map(((piece, gap)) => List.filled(piece, true) + List.filled(gap, false))
  spine = coil_showing(stretches, 3)
  for last, end in spine.knots {
    for first, start in spine.knots[..last] {
      found = measure(spine, first, last) else continue

      // Six knots in a row are 15 mm from first to last.
      traced = stretches[start.stretch..end.stretch + 1].map(shows => if shows { "#" } else { " " })
      if traced.join("").contains("######") {
        expect wording.radius(found.reading) != "unknown"
      } else {
        expect_too_little(found)
      }
    }
  }
}

test "exactly 15 mm is enough, by hand or by Quiz me, and 14.9 mm isn't" {
  exact = coil_showing([true; 6], 3)
  expect measure_all(exact) is some(found) and question_about(found) is not none
  expect pick([exact], Scorecard()) is not none

  short = coil_showing([true; 6], 2.98)
  expect_too_little(whole(short))
  expect pick([short], Scorecard()) is none
}

test "neighboring specks that have drifted far apart aren't a long piece" {
  specks = whole(coil_showing([true; 4], 6))
  expect specks.reading.length == 18
  expect_too_little(specks)
}

test "even the thinnest plate is a break in a trail" {
  chamber = chamber_with(:plate(:aluminum), at: vec2(150, each(59, 60, 61)))
  spine = spine_after(chamber, fast_muon, ticks: 12)
  across = measure(spine, 16, 23) else panic("it doesn't show")
  expect across.reading.length >= 15
  expect_too_little(across)
  expect measure(spine, 16, 28) is some(beyond) and wording.radius(beyond.reading) != "unknown"
}

// The answers that are listed for a reading of the trail with this id, if it makes a question.
fn listed(reading: Reading, maker: Kind, trail: u32) -> List<Kind> {
  quiz.ask(reading, maker, wrong_answers(maker, trail))?.choices() else []
}

test "Muon isn't listed against a proton, since a slow one can leave the same trail" {
  // That's a radius of 155 mm at full magnet.
  proton = Reading { length: 96, is_whole: each(false, true), bend: :radius(194), field: 80 }
  for trail in u32(0)..40 {
    choices = listed(proton, :proton, trail)
    expect choices.has(:proton) and not choices.has(:muon)
  }
}

// What's said to someone who chooses this kind.
fn reason_against(kind: Kind, reading: Reading) -> Text? {
  reading.objection_to(kind).map(reason => verdict.objection(reason, kind))
}

test "Proton is listed against a slow muon only if its turning shows" {
  // That's a radius of 112 mm at full magnet.
  muon = Reading { length: 111, is_whole: false, bend: :radius(140), field: 80 }
  turning = Reading { ..muon, curl: :counterclockwise }
  for trail in u32(0)..40 {
    choices = listed(muon, :muon, trail)
    expect choices.has(:muon) and not choices.has(:proton)
    expect listed(turning, :muon, trail).has(:proton)
  }

  expect reason_against(:proton, turning) == "It turns the wrong way for a proton."
}

fn bent_to(radius: kinds.Millimeters) -> Reading {
  Reading { length: 100, is_whole: false, bend: :radius(radius), field: 100 }
}

test "a muon makes a question with a radius of 85 mm, and none with 84" {
  expect listed(bent_to(85), :muon, 1).has(:muon)
  expect listed(bent_to(84), :muon, 1).is_empty()
}

fn may_list_muon(reading: Reading, maker: Kind) -> Bool {
  question = quiz.ask(reading, maker, [:muon] + Kind.all) else panic("it makes no question")
  question.choices().has(:muon)
}

test "Muon may be listed against an electron with a radius of 77 mm, and never with 78" {
  expect may_list_muon(bent_to(77), :electron) and not may_list_muon(bent_to(78), :electron)
  expect reason_against(:muon, bent_to(77))
    == "It's too bent for a muon, whose radius is at least 85 mm."
}

test "Muon may be listed against a whole alpha with the magnet off" {
  alpha = Reading { length: 44, is_whole: true, bend: :wider_than(200), field: 0 }
  expect may_list_muon(alpha, :alpha)
  expect reason_against(:muon, alpha) == "It's too short for a muon, which goes at least 90 mm."
}
