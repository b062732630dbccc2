// The chamber's weather: where droplets form, and how the vapor comes back.
import random { Rng }
import shading { Vec2, smoothstep, vec2 }
import ./alcohol { Alcohol }
import ./bench { Bench }
import ./dice { any_direction, between, scatter }
import ./droplet { Cause, Droplet, Mass, Tick, no_trail, ticks_per_second }
import ./gas { columns, rows }
import ./particle { Particle, stride }

// Droplets form about `spread` from the place that seeds them, and last for about `seconds`.
data Grain { mass: Mass, spread: F32, seconds: F32 }

table grain_of(cause: Cause) -> Grain {
  :dust              => Grain { mass: 7, spread: 2, seconds: 4 }
  :chill             => Grain { mass: 5, spread: 3, seconds: 2.8 }
  :particle(:alpha)  => Grain { mass: 1, spread: 0.8, seconds: 7 }
  :particle(:proton) => Grain { mass: 2, spread: 0.42, seconds: 6.5 }
  :particle(_)       => Grain { mass: 3, spread: 0.2, seconds: 6 }
}

const chill_radius = 13

pub type Mist { pub readonly alcohol: Alcohol = Alcohol(), pub readonly now: Tick = 0, rng: Rng }

pub fn Mist.new(take rng: Rng) -> Mist { Mist { rng } }

pub fn Mist.tick(edit self, bench: Bench) {
  @now += 1
  @alcohol.rain(@now)
  @replenish()
  @drizzle(bench)
}

// Seeds the droplets of one stride of a trail.
pub fn Mist.follow(edit self, bench: Bench, particle: Particle, trail: u32, along: F32) {
  expected = particle.droplets_per_millimeter() * stride
  for _ in 0..(expected + between(edit @rng, 0, 1)).floor().to_int_clamped(0, 99) {
    @seed(bench, particle.at, :particle(particle.kind), trail: trail, along: along)
  }
}

// A tick's worth of cold on the glass, which turns the vapor behind it to fog until it's exhausted.
pub fn Mist.chill(edit self, bench: Bench, at: Vec2) {
  for _ in 0..70 {
    reach = between(edit @rng, 0, 1).sqrt() * chill_radius
    @seed(bench, at + any_direction(edit @rng) * reach, :chill)
  }
}

fn Mist.seed(
  edit self,
  bench: Bench,
  at: Vec2,
  cause: Cause,
  trail: u32 = no_trail,
  along: F32 = 0,
) {
  Grain { mass, spread, seconds } = grain_of(cause)
  origin = gas.spot_at(at + scatter(edit @rng) * spread) else return

  // Thin vapor is less likely to condense, so a trail frays out as it nears an exhausted patch.
  readiness = smoothstep(130, 260, F32(@alcohol.vapor[origin.patch()]))
  if cause != :chill and not @rng.chance(readiness) { return }

  // A few droplets fall faster than the rest, and hang from the trail in a veil.
  veil = vec2(0, between(edit @rng, 0, 1).powi(7) * spread * 3)
  drift = scatter(edit @rng) * (0.06 + spread * 0.22) + veil
  life = seconds * between(edit @rng, 0.65, 1.15) * ticks_per_second
  gone = @now + u32(life.to_int_clamped(1, 3600))
  formed = Droplet { origin, mass, born: @now, gone, cause, drift, trail, along }

  // If droplets passed through a plate, a trail that it had stopped would seem to have crossed it.
  // So would one whose droplets had scattered to the far side of a thin plate.
  plates = bench.plates_in_box()
  if plates.any(plate => plate.catches(at, origin.place()) is not none) { return }
  drop = gas.height - max(origin.place().y, at.y)
  @alcohol.condense(formed.landing_after(drop).landing_on(plates))
}

// Specks of dust seed a fine rain everywhere.
fn Mist.drizzle(edit self, bench: Bench) {
  for _ in 0..5 {
    at = vec2(between(edit @rng, 0, gas.width), between(edit @rng, 0, gas.height))
    @seed(bench, at, :dust)
  }
}

// Felt on the back wall wicks alcohol up from the pool to every patch, and vapor seeps between
// neighbors. Each tick does one row in twelve.
fn Mist.replenish(edit self) {
  for row in Int(@now % 12)..rows by 12 {
    for column in 0..columns {
      patch = row * columns + column
      @alcohol.evaporate(patch, 3)
      if column + 1 < columns { @alcohol.seep(patch, patch + 1) }
      if row + 1 < rows { @alcohol.seep(patch, patch + columns) }
    }
  }
}
