fn carry(edit bench: Bench, from: Vec2, to: Vec2) {
  (tool, hold) = bench.grab(from) else panic("there's nothing there")
  bench.drag(tool, hold, to)
  bench.tidy()
}

test "a plate slides by its middle and turns by its end" {
  var bench = Bench()
  carry(edit bench, vec2(122, 236), vec2(160, 90))
  expect bench.metal_at(vec2(100, 92)) == :lead
  expect bench.metal_at(vec2(100, 94)) is none and bench.metal_at(vec2(97, 90)) is none

  carry(edit bench, vec2(99, 90), vec2(150, 10))
  expect bench.metal_at(vec2(150, 140)) == :lead and bench.metal_at(vec2(100, 92)) is none
}

test "a plate that's let go outside the box goes back to the bench" {
  var bench = Bench()
  carry(edit bench, vec2(112, 222), vec2(150, 90))
  carry(edit bench, vec2(150, 90), vec2(900, -50))
  expect bench == Bench()
}

test "a press far from everything holds nothing" { expect Bench().grab(vec2(150, 90)) is none }

test "things fall as far as a tilted plate, or else to the pool" {
  var bench = Bench()
  carry(edit bench, vec2(112, 222), vec2(150, 90))
  carry(edit bench, vec2(200, 90), vec2(200, 140))
  expect bench.drop_from(vec2(170, 10)).is_near(100, 0.01)
  expect bench.drop_from(vec2(130, 80)) == 100 and bench.drop_from(vec2(190, 10)) == 170
}

test "a press on the lead takes the lead, and not the aluminum that's hidden under it" {
  var bench = Bench()
  carry(edit bench, vec2(112, 208), vec2(150, 91))
  carry(edit bench, vec2(112, 236), vec2(150, 90))
  expect bench.grab(vec2(150, 92))?.0 == :plate(:lead)
}
