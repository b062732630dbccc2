const corner = gas.Spot { x: 0, y: 0 }

fn droplet_in_corner(life: u32) -> Droplet { Droplet { origin: corner, mass: 2, life } }

test "alcohol goes from the vapor to a droplet, to the pool, and back" {
  var alcohol = Alcohol()
  alcohol.condense(droplet_in_corner(1))
  alcohol.age_droplets()
  expect alcohol.tally() == Tally { vapor: 863_998, droplets: 2, pool: 136_000 }

  alcohol.age_droplets()
  expect alcohol.tally() == Tally { vapor: 863_998, droplets: 0, pool: 136_002 }

  alcohol.evaporate(0, 50)
  expect alcohol.tally() == Tally { vapor: 864_000, droplets: 0, pool: 136_000 }
}

test "an exhausted patch makes no droplets until vapor seeps back" {
  var alcohol = Alcohol()
  for _ in 0..500 { alcohol.condense(droplet_in_corner(9)) }
  expect alcohol.droplets.size == 150

  alcohol.seep(0, 1)
  for _ in 0..500 { alcohol.condense(droplet_in_corner(9)) }
  expect alcohol.droplets.size == 159
}
