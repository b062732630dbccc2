import ./helpers/setups { chamber_with, drawn_setup, middle, top_metal }

fn pairs_from_200_gammas(bench: Bench) -> List<List<Particle>> {
  var rng = random.new(1), pairs = List<List<Particle>>()
  for _ in 0..200 { pairs.push(gamma(edit rng, vec2(0, 1), bench)) }
  pairs.filter(made => not made.is_empty())
}

test "gamma rays seldom split in the gas, and often in lead" {
  expect 5 < pairs_from_200_gammas(Bench()).size < 25

  pairs = pairs_from_200_gammas(chamber_with(:plate(:lead)).bench)
  expect pairs.count(made => made[0].at.y == 93) > 45
  expect pairs.all(made => made.map(particle => particle.kind) == [:electron, :positron])
}

test "a pair knows the plate that it was made in, and one that was made in the gas has none" {
  bench = chamber_with(:plate(:lead)).bench
  lead = bench.plate_at(middle) else panic("it isn't there")
  pairs = pairs_from_200_gammas(bench)
  expect pairs.any(made => made[0].at.y != 93)
  for particle in pairs.flat_map(made => made) {
    is_just_below = particle.at.y == 93 and (particle.at.x - 150).abs() <= 52
    expect particle.origin == if is_just_below { :gamma_ray_in(lead) } else { :vapor }
  }
}

// So a pair has just one origin, and never also begins in a plate.
test "a pair starts clear of the plates, however they're laid" (seed: u16) {
  bench = drawn_setup(seed).bench
  expect pairs_from_200_gammas(bench).all(made => top_metal(bench, made[0].at) is none)
}

test "a shower's particles all come down from the same side" (seed: Int) {
  var rng = random.new(seed)
  particles = shower(edit rng, Bench())
  expect particles.size >= 15
  expect particles.all(one => gas.contains(one.at) and one.heading.dot(particles[0].heading) > 0.85)
}
