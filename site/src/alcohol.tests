const corner = gas.Spot { x: 0, y: 0 }

fn droplet_in_corner(gone: Tick) -> Droplet { Droplet { origin: corner, mass: 2, born: 0, gone } }

test "alcohol goes from the vapor to a droplet, to the pool, and back" {
  var alcohol = Alcohol()
  alcohol.condense(droplet_in_corner(2))
  alcohol.rain(1)
  expect alcohol.tally() == Tally { vapor: 863_998, droplets: 2, pool: 136_000 }

  alcohol.rain(2)
  expect alcohol.tally() == Tally { vapor: 863_998, droplets: 0, pool: 136_002 }

  alcohol.evaporate(0, 50)
  expect alcohol.tally() == Tally { vapor: 864_000, droplets: 0, pool: 136_000 }
}

test "an exhausted patch makes no droplets until vapor seeps back" {
  var alcohol = Alcohol()
  for _ in 0..500 { alcohol.condense(droplet_in_corner(9)) }
  expect alcohol.droplets.size == 150

  alcohol.seep(0, 1)
  for _ in 0..500 { alcohol.condense(droplet_in_corner(9)) }
  expect alcohol.droplets.size == 159
}
