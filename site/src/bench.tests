import random { Rng }
import ./dice
import ./helpers/setups { top_metal }

fn carry(edit bench: Bench, from: Vec2, to: Vec2) {
  (tool, hold) = bench.grab(from) else panic("there's nothing there")
  bench.drag(tool, hold, to)
  bench.tidy()
}

test "a plate slides by its middle and turns by its end" {
  var bench = Bench()
  carry(edit bench, vec2(122, 236), vec2(160, 90))
  expect bench.plate_at(vec2(100, 92))?.metal == :lead
  expect bench.plate_at(vec2(100, 94)) is none and bench.plate_at(vec2(97, 90)) is none

  carry(edit bench, vec2(99, 90), vec2(150, 10))
  expect bench.plate_at(vec2(150, 140))?.metal == :lead and bench.plate_at(vec2(100, 92)) is none
}

test "a plate that's let go outside the box goes back to the bench" {
  var bench = Bench()
  carry(edit bench, vec2(112, 222), vec2(150, 90))
  carry(edit bench, vec2(150, 90), vec2(900, -50))
  expect bench.pieces() == Bench().pieces()
}

test "a plate that has been moved is never the same again, but one that's only held is" {
  var bench = Bench()
  carry(edit bench, vec2(112, 236), vec2(150, 90))
  lead = bench.plate_at(vec2(150, 90)) else panic("it isn't there")
  carry(edit bench, vec2(160, 91), vec2(160, 91))
  carry(edit bench, vec2(112, 208), vec2(150, 91))
  expect lead.metal == :lead and bench.plate_at(vec2(150, 91)) == lead and bench.still_has(lead)

  (away, back) = each((vec2(150, 89), vec2(150, 89)), (vec2(900, 0), vec2(112, 236)))
  carry(edit bench, vec2(150, 90), away)
  carry(edit bench, back, vec2(150, 90))
  expect bench.pieces().has(lead.piece) and not bench.still_has(lead)
}

test "a press far from everything holds nothing" { expect Bench().grab(vec2(150, 90)) is none }

test "a tilted plate catches what comes at it from either side, and nothing that misses it" {
  var bench = Bench()
  carry(edit bench, vec2(112, 222), vec2(150, 90))
  carry(edit bench, vec2(200, 90), vec2(200, 140))
  [plate] = bench.plates_in_box() else panic("there should be one")
  for from in [vec2(170, 106), vec2(166, 110)] {
    share = plate.catches(from, vec2(170, 110) * 2 - from) else panic("it got through")
    expect share.is_near(0.447, 0.01)
  }

  expect plate.catches(vec2(130, 80), vec2(130, 88)) is none
  expect plate.catches(vec2(190, 126), vec2(190, 134)) is none
}

test "a press on the lead takes the lead, and not the aluminum that's hidden under it" {
  var bench = Bench()
  carry(edit bench, vec2(112, 208), vec2(150, 91))
  carry(edit bench, vec2(112, 236), vec2(150, 90))
  expect bench.grab(vec2(150, 92))?.0 == :plate(:lead)
}

// Whether a place is on a source's button, on a plate, or within one of its rings.
fn is_drawn_at(piece: Piece, place: Vec2) -> Bool {
  :plate(metal) = piece.tool else return (place - piece.at).length() < 4.5
  rings = [piece.at + piece.heading * 54.2, piece.at - piece.heading * 54.2]
  (along, across) = (piece.heading.dot(place - piece.at), piece.heading.cross(place - piece.at))
  (along.abs() < 52 and across.abs() < metal.thickness / 2)
    or rings.any(ring => (place - ring).length() < 2.55)
}

fn tossed(tool: Tool, edit rng: Rng) -> Piece {
  at = vec2(150, 90) + dice.scatter(edit rng) * 20
  Piece { tool, at, heading: dice.any_direction(edit rng) }
}

test "in any heap of tools, a press on one takes the one that's drawn last there" (seed: u16) {
  var rng = random.new(seed)
  var bench = Bench()
  for edit plate in bench.plates { plate.piece = tossed(plate.piece.tool, edit rng) }
  for edit source in bench.sources { source = tossed(source.tool, edit rng) }

  for _ in 0..500 {
    place = vec2(150, 90) + dice.scatter(edit rng) * 30
    expect bench.plate_at(place)?.metal == top_metal(bench, place)
    top = bench.pieces().last_where(piece => is_drawn_at(piece, place)) else continue
    expect bench.grab(place)?.0 == top.tool
  }
}
