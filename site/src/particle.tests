import shading { vec2 }

// Sends a particle to the right for 30 mm.
fn fly(kind: Kind, range: F32, field: Field, seed: Int = 1) -> Particle {
  var particle = Particle { kind, at: vec2(0, 0), heading: vec2(1, 0), range, field }
  var rng = random.new(seed)
  for _ in 0..60 { particle.advance(edit rng) }
  particle
}

test "each kind curls the way that the quiz says it does" {
  (kind, field) = (each(Kind.all), each(-100, 100))
  went_down = fly(kind, 500, field).at.y > 0
  curl: reading.Curl = if went_down { :clockwise } else { :counterclockwise }
  expect (curl == reading.curl_of_positive(field)) == kind.is_positive
}

test "half the field gives half the bend" {
  expect (fly(:proton, 120, 100).at.y / fly(:proton, 120, 50).at.y).is_near(2, 0.15)
}

test "with the magnet off, light particles wander and heavy ones keep straight" {
  var electrons: F32 = 0, alphas: F32 = 0
  for seed in 0..20 {
    electrons += fly(:electron, 50, 0, seed: seed).at.y.abs() / 20
    alphas += fly(:alpha, 50, 0, seed: seed).at.y.abs() / 20
  }

  expect electrons > 3 and alphas < 0.3
}

test "a particle stops at the end of its range" {
  expect fly(:alpha, 30, 0).has_stopped()
  expect not fly(:alpha, 31, 0).has_stopped()
}
