import shading { vec2 }
import ../chamber { Chamber }
import ../helpers/setups { whole }
import ../helpers/staged
import ../kinds { Kind }
import ../measurement { measure, measure_all }
import ../photo

fn opening_proton() -> Measurement { whole(photo.spines_in(Chamber.opening(1))[3]) }

test "the dashed circle lies along the trail that it measures" {
  proton = opening_proton()
  dashes = circle(proton.arc else panic("its bend is unknown"))
  expect proton.knots.all(knot => dashes.any(dash => (dash.from - knot.at).length() < 3))
}

test "a scrap is inked, but has no circle or points to suggest a radius" {
  scrap = measure(photo.spines_in(Chamber.opening(1))[0], 40, 43) else panic("it doesn't show")
  marks = of_measurement(scrap)
  expect marks.count(mark => mark.color == ink.opaque()) == 3
  expect marks.all(mark => mark.color.rgb() != construction)
}

test "a replayed particle runs the way that it really went" {
  (early, late) = (of_replay(opening_proton(), 0), of_replay(opening_proton(), 1))
  expect early.last() is some(start) and (start.from - vec2(170, 58)).length() < 4
  expect late.last() is some(further) and further.from.x > 220
}

test "the ink on a trail doesn't depend on what made it" {
  var spine = copy photo.spines_in(Chamber.opening(1))[3]
  spine.trail.particle.kind = each(Kind.all)
  expect of_measurement(whole(spine)) == of_measurement(opening_proton())
}

test "an arrow crosses the plate, and has its head on the tighter side" {
  is_mirrored = each(false, true)
  found = measure_all(staged.crossing_copper(staged.Bends { ..staged.anderson, is_mirrored }))
  lines = of_arrow(found?.sides?.arrow else panic("it has none"))
  expect lines.all(line => line.to == lines[0].to and (line.to.x - 150).abs() < 1)
  expect (lines[0].to.y < 90) == is_mirrored
  expect lines.any(line => (line.from.y < 90) != is_mirrored)
}
