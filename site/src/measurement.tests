import random
import shading { direction, vec2 }
import ./arrivals
import ./bench { Metal }
import ./breaks { segments }
import ./chamber { Chamber }
import ./helpers/setups { empty_chamber, lay, send, spine_after, wait_ticks, whole }
import ./kinds { Kind }
import ./particle { Particle }
import ./photo { spines_in }
import ./quiz
import ./reading { Field }

const proton = Particle { kind: :proton, at: vec2(100, 52), heading: vec2(1, 0), range: 100 }

// The reading of all that shows of the newest trail.
fn newest(chamber: Chamber) -> Reading {
  whole(spines_in(chamber).last() else panic("there's no trail")).reading
}

test "a fresh trail is read from end to end" {
  reading = whole(spine_after(Chamber(1), proton, ticks: 40)).reading
  expect reading.is_whole and 95 <= reading.length <= 102 and reading.field == 80
  expect reading.bend is :radius(170..=220)
}

test "a reading has the field that its particle met, however the magnet is turned afterward" {
  var chamber = Chamber(1)
  send(edit chamber, [proton], ticks: 5)
  chamber.field = -30
  wait_ticks(edit chamber, 35)
  expect newest(chamber) == whole(spine_after(Chamber(1), proton, ticks: 40)).reading
}

test "a trail isn't whole while it's growing or fading, and at last can't be read" {
  expect not whole(spine_after(Chamber(1), proton, ticks: 10)).reading.is_whole
  expect not whole(spine_after(Chamber(1), proton, ticks: 360)).reading.is_whole
  expect measure_all(spine_after(Chamber(1), proton, ticks: 420)) is none
}

test "a trail that starts or ends at a wall isn't whole" {
  spine = spine_after(Chamber(1), Particle { ..proton, at: vec2(each(0, 250), 52) }, ticks: 40)
  expect not whole(spine).reading.is_whole
}

test "the part of a trail that crosses an exhausted patch isn't counted" {
  var chamber = empty_chamber(field: 0)
  for k in 0..180 {
    chamber.admit(Particle {
      ..proton,
      kind: :alpha,
      at: vec2(130, 47 + F32(k % 3 * 5)),
      range: 40,
    })
  }

  send(edit chamber, [Particle { ..proton, at: vec2(60, 52), range: 130 }], ticks: 40)
  reading = newest(chamber)
  expect not reading.is_whole and reading.length < 110
}

test "the part of a trail that a plate has been laid over isn't counted" {
  var chamber = empty_chamber(field: 0)
  send(edit chamber, [proton], ticks: 40)
  expect newest(chamber).is_whole

  lay(edit chamber, :plate(:lead), vec2(202, 53))
  reading = newest(chamber)
  expect not reading.is_whole and 45 <= reading.length <= 50
}

test "a trail that any plate has been laid across is shorter by that much, and isn't whole" {
  var chamber = empty_chamber(field: 0)
  send(edit chamber, [proton], ticks: 40)
  bare = newest(chamber)

  metal = each(Metal.all)
  lay(edit chamber, :plate(metal), vec2(each(150, 151, 152), 60), heading: vec2(0, 1))
  covered = newest(chamber)
  expect bare.is_whole and not covered.is_whole

  // The line may stop up to a stretch short of the plate on each side.
  expect metal.thickness <= F32(bare.length - covered.length) <= metal.thickness + 6
}

test "a plate shows which way a particle was going" {
  rising = Particle { kind: :positron, at: vec2(170, 179), heading: vec2(-0.3, -0.95), range: 850 }
  var chamber = empty_chamber(field: 50)
  send(edit chamber, [rising])
  expect newest(chamber).curl is none

  lay(edit chamber, :plate(:lead), vec2(170, 90))
  send(edit chamber, [rising])
  expect newest(chamber).curl == :clockwise
}

test "nearly every fresh trail matches the field guide, and makes a question" {
  set_time_limit(2m)
  (kind, field) = (each(Kind.all), each(-100, 60))
  var rng = random.new(7), fair = 0
  for seed in 0..20 {
    (chamber, stray) =
      (empty_chamber(field: field, seed: seed), arrivals.stray(edit rng, kind, field))
    found = measure_all(spine_after(chamber, stray, ticks: 80)) else continue
    if quiz.ask(found.reading, kind, Kind.all) is not none { fair += 1 }
  }

  expect fair >= 18
}

// An unbroken spine with knots 3 mm apart, which turns by each of these angles and takes a step.
fn spine_turning(turns: [F32]) -> Spine {
  var knots: List<Knot> = [Knot { stretch: 0, at: proton.at }], heading: F32 = 0
  for k, turn in turns {
    heading += turn
    knots.push(Knot { stretch: k + 1, at: knots[k].at + direction(heading) * 3 })
  }

  Spine { trail: Trail { id: 1, particle: proton, born: 0 }, knots }
}

type Steps = Int where 0 <= it <= 40
type Degrees = Int where 3 <= it <= 170

test "half a turn has a measured radius, however tight it is and wherever it comes in a trail" (
  lead_in: Steps,
  sharpness: Degrees,
  further: Steps,
  lead_out: Steps,
) {
  (side, winds_back) = (each(1, -1), each(false, true))
  turn = F32(sharpness * side) * pi / 180
  var coil = List.filled(Int(180).ceil_div(sharpness) + further, turn)
  if winds_back { coil.grow_by(coil.size, -turn) }

  spine = spine_turning(List.filled(lead_in + 3, F32(0)) + coil + List.filled(lead_out, F32(0)))
  expect measure_all(spine)?.reading.bend is some(:radius(_))
}

type SlowRange = Int where 15 <= it <= 150
type Age = Int where 20 <= it <= 330

// Whether a line ever heads back the way that it came, to within 30 degrees.
fn doubles_back(knots: [Knot]) -> Bool {
  headings = segments(knots).map(((from, to)) => (to - from).normalize_or_zero())
  headings.any(one => headings.any(other => one.dot(other) < -0.866))
}

test "no part of a slow electron's trail that doubles back looks straight, fresh or fading" (
  seed: u16,
  range: SlowRange,
  field: Field,
  ticks: Age,
) {
  set_time_limit(2m)
  electron = Particle { ..proton, kind: :electron, range: F32(range) }
  spine = spine_after(empty_chamber(field: field, seed: seed), electron, ticks: ticks)
  for last in 0..spine.knots.size {
    for first in 0..last {
      part = measure(spine, first, last) else continue
      expect not (part.reading.bend is :wider_than(_) and doubles_back(part.knots))
    }
  }
}

test "a line that strays by under a millimeter looks straight, however long it is" (
  seed: u16,
  extra: Steps,
) {
  var spine = spine_turning(List.filled(5 + extra * 2, F32(0))), rng = random.new(seed)
  for edit knot in spine.knots { knot.at.y += F32(rng.float()) }
  expect measure_all(spine)?.reading.bend is some(:wider_than(_))
}
