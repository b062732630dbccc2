import random
import shading { vec2 }
import ./bench { Piece }
import ./breaks { segments }
import ./helpers/setups { lay }

// How far across a plate a place is from its middle, if it's between the plate's ends.
fn across(plate: Piece, place: Vec2) -> F32? {
  offset = place - plate.at
  if offset.dot(plate.heading).abs() <= 52 { plate.heading.cross(offset) } else { none }
}

fn is_in_plain_view(place: Vec2, bench: Bench) -> Bool {
  0 <= place.x < 300 and 0 <= place.y < 180 and bench.pieces().all(piece => match piece.tool {
    :source(_) => (place - piece.at).length() >= 4.5
    :plate(metal) =>
      not (-metal.thickness / 2 <= (across(piece, place) else 99) < metal.thickness / 2)
  })
}

// Plates are moved just before the picture, so that they lie over trails as well as cutting them.
fn cluttered_chamber(seed: Int) -> Chamber {
  var chamber = setups.drawn_chamber(seed), rng = random.new(seed)
  setups.strew_tools(edit chamber, edit rng)
  chamber
}

test "each point of a trail's line is the middle of the droplets that can be seen there" (
  seed: u16,
) {
  set_time_limit(2m)
  chamber = cluttered_chamber(seed)
  (now, bench) = (chamber.mist.now, chamber.bench)
  for spine in spines_in(chamber) {
    var seen = Map<Int, List<Vec2>>()
    for droplet in chamber.mist.alcohol.droplets {
      if droplet.trail != spine.trail.id or droplet.brightness(now) < 0.15 { continue }
      if not is_in_plain_view(droplet.place(now), bench) { continue }
      seen.get_or_insert(droplet.along.floor().to_int_clamped() / 3, []).push(droplet.place(now))
    }

    var middles = List<(Int, Vec2)>()
    for stretch, places in seen {
      middle = vec2(places.sum(at => at.x), places.sum(at => at.y)) / F32(places.size)
      if places.size >= 2 and is_in_plain_view(middle, bench) { middles.push((stretch, middle)) }
    }

    expect spine.knots.map(knot => knot.stretch) == middles.map(middle => middle.0)
    for k, knot in spine.knots { expect (knot.at - middles[k].1).length() < 0.01 }
  }
}

fn expect_no_ink_across_plates(chamber: Chamber) {
  for (from, to) in spines_in(chamber).flat_map(spine => segments(spine.knots)) {
    for plate in chamber.bench.pieces().filter(piece => piece.tool is :plate(_)) {
      expect (across(plate, from) else 0) * (across(plate, to) else 0) >= 0
    }
  }
}

test "nothing that's inked and counted crosses a plate" (seed: u16) {
  set_time_limit(2m)
  expect_no_ink_across_plates(cluttered_chamber(seed))
}

test "the thinnest plate is found between knots that have drifted far apart" {
  expect_no_ink_across_plates(cluttered_chamber(17754))

  var chamber = Chamber(1)
  for tenths in 810..1000 {
    lay(edit chamber, :plate(:aluminum), vec2(150, F32(tenths) / 10))
    expect is_hidden_between(vec2(150, 80), vec2(150, 101), chamber.bench)
  }
}
