import shading { vec2 }
import ./arrivals
import ./bench { Metal }
import ./chamber { Chamber }
import ./dice { any_direction, scatter }
import ./helpers/setups { lay, top_metal }
import ./rays

// Sends a particle to the right for 30 mm.
fn fly(kind: Kind, range: F32, field: Field, seed: Int = 1) -> Particle {
  var particle = Particle { kind, at: vec2(0, 0), heading: vec2(1, 0), range, field }
  var rng = random.new(seed)
  for _ in 0..60 { particle.advance(edit rng) }
  particle
}

test "each kind curls the way that the quiz says it does" {
  (kind, field) = (each(Kind.all), each(-100, 100))
  went_down = fly(kind, 500, field).at.y > 0
  curl: reading.Curl = if went_down { :clockwise } else { :counterclockwise }
  expect (curl == reading.curl_of_positive(field)) == kind.is_positive
}

test "half the field gives half the bend" {
  expect (fly(:proton, 120, 100).at.y / fly(:proton, 120, 50).at.y).is_near(2, 0.15)
}

test "with the magnet off, light particles wander and heavy ones keep straight" {
  var electrons: F32 = 0, alphas: F32 = 0
  for seed in 0..20 {
    electrons += fly(:electron, 50, 0, seed: seed).at.y.abs() / 20
    alphas += fly(:alpha, 50, 0, seed: seed).at.y.abs() / 20
  }

  expect electrons > 3 and alphas < 0.3
}

test "a particle stops at the end of its range" {
  expect fly(:alpha, 30, 0).has_stopped()
  expect not fly(:alpha, 31, 0).has_stopped()
}

// ## Where it began

// Each way that a particle can turn up, and whether it then came in from the sky. That goes by what
// sent it, and not by where it is.
fn newcomers(edit rng: Rng, chamber: Chamber) -> List<(Particle, Bool)> {
  var all = List<(Particle, Bool)>()
  for kind in Kind.all {
    all.push((arrivals.stray(edit rng, kind, 80), kind == :muon))
  }

  for one in arrivals.opening { all.push((one, one.kind == :muon)) }

  for _ in 0..60 {
    for emitted in arrivals.from_sources(edit rng, chamber.bench) { all.push((emitted, false)) }
  }

  // A gamma ray's two start from one spot.
  shower = rays.shower(edit rng, chamber.bench)
  for one in shower {
    all.push((one, shower.count(other => other.at == one.at) == 1))
  }

  // A muon knocks out an electron, as little as one stride under the lid.
  var spent = arrivals.stray(edit rng, :muon, 80)
  for _ in 0..=rng.below(8) { spent.advance(edit rng) }
  spent.range = 0
  all.push((spent.offspring(edit rng) else panic("it should decay"), false))
  all
}

test "wherever the plates lie, a particle began in the top one that it started in, unless it's from the sky" {
  var rng = random.new(each(0..10)), entered_by_plate = 0, began = 0
  for seed in 0..10 {
    empty = setups.drawn_setup(seed)
    for (particle, is_from_sky) in newcomers(edit rng, empty) {
      var chamber = copy empty
      for metal in Metal.all {
        at = particle.at + scatter(edit rng) * 3
        lay(edit chamber, :plate(metal), at, heading: any_direction(edit rng))
      }

      chamber.admit(particle)
      (around, origin) = (top_metal(chamber.bench, particle.at), chamber.trails[0].particle.origin)
      expect (origin == :sky) == is_from_sky
      match origin {
        :sky => if around is not none { entered_by_plate += 1 }
        :vapor => expect around is none
        :plate(plate) => {
          expect around == plate.metal
          began += 1
        }
        :gamma_ray_in(_) => expect origin == particle.origin
      }
    }
  }

  expect entered_by_plate >= 50 and began >= 50
}
