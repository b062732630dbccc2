import shading { vec2 }
import ../chamber { Chamber }
import ../photo

fn opening_proton() -> Measurement {
  photo.spines_in(Chamber.opening(1))[3].measure_all() else panic("it doesn't show")
}

test "the dashed circle lies along the trail that it measures" {
  proton = opening_proton()
  dashes = circle(proton.arc)
  expect proton.knots.all(knot => dashes.any(dash => (dash.from - knot.at).length() < 3))
}

test "a replayed particle runs the way that it really went" {
  (early, late) = (of_replay(opening_proton(), 0), of_replay(opening_proton(), 1))
  expect early.last() is some(start) and (start.from - vec2(170, 58)).length() < 4
  expect late.last() is some(further) and further.from.x > 220
}
