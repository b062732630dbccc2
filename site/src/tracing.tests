import random { Rng }
import shading { vec2 }
import ./chamber { Chamber }
import ./dice { any_direction, between }
import ./helpers/setups

fn trace_opening(stroke: [Vec2]) -> Measurement? {
  spines = photo.spines_in(Chamber.opening(1))
  var tracing = Tracing()
  for at in stroke { tracing.extend(at, spines) }
  tracing.measure(spines)
}

test "a rough stroke along a trail measures all of it, from either end" {
  forward = trace_opening([vec2(97, 146), vec2(128, 153)]) else panic("nothing was traced")
  expect forward.trail.particle.kind == :alpha and forward.reading.is_whole
  expect trace_opening([vec2(128, 153), vec2(97, 146)]) == forward
}

test "a stroke along part of a trail measures that part" {
  part = trace_opening([vec2(139, 31), vec2(158, 90)]) else panic("nothing was traced")
  expect part.trail.particle.kind == :muon
  expect 57 <= part.reading.length <= 66 and not part.reading.is_whole
}

test "a stroke that brushes another trail stays with the one that it follows" {
  traced = trace_opening([vec2(148, 60), vec2(170, 59), vec2(200, 40), vec2(235, 26)])
  expect traced?.trail.particle.kind == :proton
}

test "a stroke through empty vapor measures nothing" {
  expect trace_opening([vec2(10, 170), vec2(60, 170)]) is none
}

// Traces beside a trail that runs from x = 30 to x = 150, and returns where the ink begins and
// ends.
fn inked(from: F32, to: F32, beside: F32 = 0) -> (F32, F32)? {
  knots = List.filled_by(41, stretch => Knot { stretch, at: vec2(F32(30 + stretch * 3), 90) })
  spines = [Spine { ..photo.spines_in(Chamber.opening(1))[0], knots }]
  var tracing = Tracing()
  for x in [from, to] { tracing.extend(vec2(x, 90 + beside), spines) }
  found = try tracing.measure(spines)
  ((try found.knots.first()).at.x, (try found.knots.last()).at.x)
}

test "a trace runs on to an end that's under 12 mm away, and to no other" {
  expect inked(39, 141) == (30, 150)
  expect inked(42, 141) == (42, 150)
  expect inked(138, 39) == (30, 138)
}

test "a stroke has to come within 7 mm of a trail" {
  expect inked(60, 120, beside: 6.9) == (60, 120)
  expect inked(60, 120, beside: 7.1) is none
}

test "a finger that comes to rest on another trail keeps the one that it followed" {
  spines = photo.spines_in(Chamber.opening(1))
  along = List.filled_by(20, stretch => Knot { stretch, at: vec2(F32(30 + stretch * 3), 90) })
  across = List.filled_by(20, stretch => Knot { stretch, at: vec2(70, F32(62 + stretch * 3)) })
  crossed = [Spine { ..spines[0], knots: along }, Spine { ..spines[1], knots: across }]

  var tracing = Tracing()
  for x in [30, 70] { tracing.extend(vec2(F32(x), 92), crossed) }
  expect tracing.measure(crossed)?.trail.id == spines[0].trail.id

  // It trembles by a tenth of a millimeter for a second.
  for k in 0..60 { tracing.extend(vec2(70 + F32(k % 2) / 10, 92), crossed) }
  expect tracing.measure(crossed)?.trail.id == spines[0].trail.id
}

// Places along a path, no more than `step` millimeters apart.
fn walk(path: [Vec2], step: F32) -> List<Vec2> {
  var places: List<Vec2> = [path[0]]
  for k in 1..path.size {
    count = ((path[k] - path[k - 1]).length() / step).ceil().to_int_clamped(1, 9999)
    for done in 1..=count {
      places.push(path[k - 1].mix(path[k], F32(done) / F32(count)))
    }
  }

  places
}

// How near a path keeps to a trail over its whole length, from 0 to 1.
fn closeness(path: [Vec2], spine: Spine) -> F32 {
  places = walk(path, 0.25)
  distances = places.map(at => spine.knots.map(knot => (knot.at - at).length()).min() else 7)
  distances.sum(distance => max(1 - distance / 7, 0)) / F32(places.size)
}

// What a pointer reports as a hand hurries along some of a path, creeps along the rest, and
// sometimes stops and trembles.
fn by_hand(path: [Vec2], edit rng: Rng) -> List<Vec2> {
  var reports = List<Vec2>()
  for k in 1..path.size {
    reports.append(walk(path[k - 1..k + 1], if rng.chance(0.3) { 0.05 } else { 99 }))
    if not rng.chance(0.2) { continue }
    for _ in 0..120 {
      reports.push(path[k] + any_direction(edit rng) * between(edit rng, 0, 0.9))
    }
  }

  reports
}

test "a stroke picks the trail that it clearly keeps nearest to, at any pace" (seed: u16) {
  set_time_limit(2m)
  spines = photo.spines_in(setups.drawn_chamber(seed))
  var rng = random.new(seed)
  for spine in spines.filter(one => one.knots.size >= 12) {
    (first, beside) = (rng.below(spine.knots.size - 11), any_direction(edit rng) * 2)
    path = spine.knots[first..first + 12].map(knot => knot.at + beside)
    ranked = spines.map(one => (closeness(path, one), one.trail.id)).sorted_by(pair => -pair.0)
    [best, second, ..] = ranked else continue
    if best.1 != spine.trail.id or best.0 - second.0 < 0.2 { continue }

    var tracing = Tracing()
    for at in by_hand(path, edit rng) { tracing.extend(at, spines) }
    expect tracing.measure(spines)?.trail.id == spine.trail.id
  }
}
