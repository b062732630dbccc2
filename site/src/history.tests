import random { Rng }
import shading { vec2 }
import ./bench { Metal }
import ./chamber { Chamber }
import ./dice { any_direction, between, scatter }
import ./gas
import ./helpers/setups { chamber_with, lay, middle, send, spine_after, top_metal, wait_ticks }
import ./kinds { Kind }
import ./trail { Trail }

const muon = Particle { kind: :muon, at: vec2(150, 70), heading: vec2(0, 1), range: 90_000 }

// It lies level, from 98 to 202 mm across and 90 mm down. The magnet is off.
fn level(metal: Metal) -> Chamber { chamber_with(:plate(metal), field: 0) }

test "a passage runs from one long face to the other" {
  trail = spine_after(level(:lead), Particle { ..muon, at: vec2(150, 70.25) }).trail
  [passage] = trail.history.passages else panic("there should be one")
  expect passage.entry.plate.metal == :lead and passage.entry.face == :upper
  expect passage.entry.along == 17 and passage.left == 23
  expect trail.particle.origin == :vapor and trail.history.stopped_in is none
}

test "clipping a corner, or running from end to end, is no passage" {
  (at, heading) = each(
    (vec2(190, 77), vec2(0.707, 0.707)),
    (vec2(212, 81), vec2(-0.707, 0.707)),
    (vec2(90, 90), vec2(1, 0)),
  )

  trail = spine_after(level(:lead), Particle { ..muon, at, heading }).trail
  expect trail.history == History {} and trail.particle.origin == :vapor
}

test "a particle that begins in a plate hasn't passed through it" {
  trail = spine_after(level(:lead), Particle { ..muon, at: vec2(150, 87.1) }).trail
  expect trail.particle.origin is :plate(plate) and plate.metal == :lead
  expect trail.history.passages.is_empty()
}

test "an alpha whose last stride ends beyond the aluminum was stopped by it" {
  alpha = Particle { ..muon, kind: :alpha, at: vec2(150, 86), range: 50 }
  history = spine_after(level(:aluminum), alpha).trail.history
  expect history.stopped_in?.metal == :aluminum and history.passages.is_empty()
}

test "a plate that's moved or dropped while the particle is in it isn't passed through" {
  var chamber = Chamber(1)
  if each(false, true) { lay(edit chamber, :plate(:lead), middle) }
  send(edit chamber, [muon], ticks: 1)
  lay(edit chamber, :plate(:lead), vec2(151, 90))
  wait_ticks(edit chamber, 10)
  expect chamber.trails[0].history.passages.is_empty()
}

// ## A slow model, which looks at the whole path at once

// Each place from which the particle takes a stride, and then where it left the box, if it did.
fn path_of(start: Particle, bench: Bench, luck: Rng) -> List<Vec2> {
  var moving = copy start, rng = copy luck
  var path = List<Vec2>()
  while not moving.has_stopped() {
    path.push(moving.at)
    if not gas.contains(moving.at) { break }
    if top_metal(bench, moving.at) is some(metal) { moving.plow(metal.density, edit rng) }
    moving.advance(edit rng)
    _ = moving.offspring(edit rng)
  }

  path
}

// A letter for each place: above the plate, in it, below it, or off its end.
fn spell(path: [Vec2], plate: Plate) -> Text {
  path
    .map(place => {
      offset = place - plate.piece.at
      across = plate.piece.heading.cross(offset) / plate.metal.thickness
      if plate.piece.heading.dot(offset).abs() > 52 { return "o" }
      if across < -0.5 { "a" } else if across < 0.5 { "i" } else { "b" }
    })
    .join("")
}

fn count_passages(spelled: Str) -> Int {
  var short: Text = spelled
  while short.contains("ii") { short = short.replace("ii", "i") }
  List
    .filled_by(short.size, k => short[k..])
    .count(rest => rest.starts_with("aib") or rest.starts_with("bia"))
}

test "among any heap of plates, a history has just the passages and the stop of the whole path" {
  var rng = random.new(each(0..10)), passages = 0, stops = 0
  for seed in 0..100 {
    var chamber = Chamber(seed), mist = copy chamber.mist
    for metal in Metal.all {
      at = middle + scatter(edit rng) * 20
      lay(edit chamber, :plate(metal), at, heading: any_direction(edit rng))
    }

    start = Particle {
      kind: Kind.all[rng.below(5)],
      at: middle + scatter(edit rng) * 20,
      heading: any_direction(edit rng),
      range: between(edit rng, 30, 900),
      field: 80,
    }

    path = path_of(start, chamber.bench, rng)
    var grown = Trail { id: 1, particle: start, born: 0 }
    for _ in 0..300 { _ = grown.grow(edit mist, chamber.bench, edit rng) }

    for plate in chamber.bench.plates {
      expect grown.history.passages.count(passage => passage.entry.plate == plate)
        == count_passages(spell(path, plate))
    }

    stopper = if grown.particle.has_stopped() {
      top_metal(chamber.bench, path[path.size - 1])
    } else {
      none
    }

    expect grown.history.stopped_in?.metal == stopper
    passages += grown.history.passages.size
    if stopper is not none { stops += 1 }
  }

  expect passages >= 20 and stops >= 20
}
