import shading { direction, vec2 }

// Points 3 mm apart on a clockwise circle around (100, 50).
fn circle(radius: F32, count: Size) -> List<Vec2> {
  List.filled_by(count, k => vec2(100, 50) + direction(F32(k) * 3 / radius) * radius)
}

test "an arc's radius and center are found, even if it goes round several times" {
  radius = each(1, 2, 3, 4, 8, 40, 150, 600)
  arc = arc_of(circle(F32(radius), each(40, 41)))
  expect arc.bend() == :radius(radius)
  expect arc.center() is some(center) and (center - vec2(100, 50)).length() < 0.5
}

test "a gentle bend isn't seen in a short trail" {
  arc = arc_of(circle(600, 13))
  expect arc.bend() == :wider_than(135) and arc.center() is none
}

test "a line that ends in a small half circle doesn't look straight" {
  line = List.filled_by(20, k => vec2(103, F32(k) * 3 - 10))
  hooked = line + circle(3, 4)
  expect arc_of(each(hooked, hooked[1..], hooked.reversed())).bend() is :radius(_)
}

test "winding counts every turn of a coil, either way round, but just one swing of a zigzag" {
  coil = circle(6, 22)
  expect (winding(coil) - 10).abs() < 0.01 and (winding(coil.reversed()) - 10).abs() < 0.01

  zigzag = List.filled_by(20, k => vec2(F32(k), F32(k % 2)))
  expect (winding(zigzag) - 1.57).abs() < 0.01
}

test "a spiral shows its direction, from whichever end it's read" {
  spiral = List.filled_by(60, k => direction(F32(k) * 0.15) * (40 - F32(k) * 0.5))
  expect curl_of(spiral) == :clockwise and curl_of(spiral.reversed()) == :clockwise
  expect curl_of(spiral.map(point => point * vec2(-1, 1))) == :counterclockwise
}

test "a circle, a line and a wave don't show their direction" {
  expect curl_of(circle(40, 50)) is none
  expect curl_of(circle(5000, 50)) is none
  wave = List.filled_by(40, k => vec2(F32(k) * 3, direction(F32(k) * 0.16).y * F32(k + 5)))
  expect curl_of(wave) is none
}
