import shading { vec2 }
import ./examiner
import ./helpers/setups { chamber_with, fast_muon, lay, middle, spine_after, whole }
import ./helpers/staged { Bends, anderson, crossing_copper }
import ./measurement { Measurement, measure }
import ./particle { Particle }
import ./ruler
import ./views/wording

fn figures(found: Measurement) -> (Int, Int)? {
  found.sides.map(both => (both.wider, both.tighter))
}

test "a positron that goes down through copper has both radii, an arrow down, and its turning" {
  found = whole(crossing_copper(anderson))
  expect figures(found) == (32, 23)
  expect found.sides?.arrow is some(arrow) and arrow.from.y < 90 < arrow.to.y
  expect wording.turning(found.reading) == "clockwise as it slows"
  expect examiner.question_about(found)?.choices() is some([:electron, :positron, _])
}

test "the notebook gives the wider side first, and says why there's an arrow" {
  said = [23, 24].filter_map(after => {
    whole(crossing_copper(Bends { ..anderson, after })).sides.map(both => wording.both_sides(both))
  })

  expect said == [
    "Its sides have radii of 32 mm and 23 mm at full magnet. The plate slowed it, so the arrow points to the tighter side.",
    "Its sides have radii of 32 mm and 24 mm at full magnet.",
  ]

  expect wording.both_sides(Sides { wider: 1, tighter: 0, arrow: none }).contains("and under 1 mm")
}

test "its mirror image, an electron going up, has the arrow up and turns counterclockwise" {
  found = whole(crossing_copper(Bends { ..anderson, is_mirrored: true }))
  expect figures(found) == (32, 23) and found.trail.particle.kind == :electron
  expect found.sides?.arrow is some(arrow) and arrow.from.y > 90 > arrow.to.y
  expect wording.turning(found.reading) == "counterclockwise as it slows"
  expect examiner.question_about(found)?.choices() is some([:electron, :positron, _])
}

test "the arrow goes by the bends and not by the truth, and a backward one makes no question" {
  found = whole(crossing_copper(Bends { ..anderson, before: 23, after: 32 }))
  expect figures(found) == (32, 23)
  expect found.sides?.arrow is some(arrow) and arrow.from.y > 90 > arrow.to.y
  expect found.reading.curl == :counterclockwise and examiner.question_about(found) is none
}

test "an arrow takes sides that bend alike, of at most 80 mm and under three quarters of that" {
  (before, after, has_arrow) = each(
    (80, 40, true),
    (81, 40, false),
    (32, 23, true),
    (32, 24, false),
    (32, -23, false),
    (30, 30, false),
  )

  found = whole(crossing_copper(Bends { ..anderson, before, after, field: each(80, 100) }))
  expect figures(found) == (before, after.abs())
  expect (found.sides?.arrow is not none) == has_arrow
  if not has_arrow {
    expect found.reading.curl == ruler.curl_of(found.knots.map(knot => knot.at))
  }
}

test "there are no figures with the magnet at 19%, and there are at 20%" {
  (bends, side) = (Bends { ..anderson, before: 12, after: 8 }, each(1, -1))
  expect whole(crossing_copper(Bends { ..bends, field: 19 * side })).sides is none
  expect figures(whole(crossing_copper(Bends { ..bends, field: 20 * side }))) == (12, 8)
}

test "there are no figures if either side has under 15 mm in one piece" {
  spine = crossing_copper(Bends { ..anderson, before: 12, after: 8 })
  (after, last) = (whole(spine).clues.crossings[0].after, spine.knots.size - 1)
  expect measure(spine, after - 7, after + 6)?.sides is not none
  for short in [measure(spine, after - 5, last), measure(spine, 0, after + 4)] {
    expect short is some(found) and found.clues.through() == [:copper] and found.sides is none
  }
}

test "a muon through two plates has no figures, nor one whose side looks straight" {
  var chamber = chamber_with(:plate(:lead))
  lay(edit chamber, :plate(:aluminum), middle + vec2(0, 40))
  expect whole(spine_after(chamber, Particle { ..fast_muon, range: each(900, 9000) })).sides is none
}

test "each side of a real trail is as if traced alone, and a second crossing ends the figures" {
  positron = Particle { kind: :positron, at: vec2(165, 65), heading: vec2(0.7, 0.7), range: 380 }
  spine = spine_after(chamber_with(:plate(:aluminum)), positron)
  [down, up, ..] = whole(spine).clues.crossings else panic("it should come back")
  expect measure(spine, 0, up.after)?.sides is none

  radii = [measure(spine, 0, down.after - 1), measure(spine, down.after, up.after - 1)].filter_map(
    alone => alone?.reading.full_field_radius()
  )
  expect measure(spine, 0, up.after - 1) is some(once) and figures(once) == (radii[0], radii[1])
}
