// One droplet of mist. The time alone says where it is and how bright, so the shaders that draw it
// and the ruler that measures it agree.
import shading { Vec2, cos, sin, smoothstep, vec2 }
import ./bench { Plate }
import ./gas { Spot }
import ./kinds { Kind }

pub type Tick = u32

pub const ticks_per_second = 60

pub fn seconds_in(ticks: Tick) -> F32 { F32(ticks) / ticks_per_second }

// How many units of alcohol a droplet holds.
pub type Mass = u32 where 1 <= it <= 16

// Trails are numbered from 1. Mist that no particle made has this number.
pub const no_trail = 0

// What a droplet formed on.
pub type Cause = dust | chill | particle(Kind)

// `origin` is where it formed, `along` millimeters from the start of its `trail`, and it strays
// from its neighbors by `drift` each second.
pub data Droplet {
  origin: Spot,
  mass: Mass,
  born: Tick,
  gone: Tick,
  cause: Cause = :dust,
  drift: Vec2 = Vec2.zero(),
  trail: u32 = no_trail,
  along: F32 = 0,
}

// In millimeters a second.
fn sinking_speed(mass: Mass) -> F32 { 1.8 + F32(mass * mass) * 0.1 }

pub fn Droplet.seconds_old(self, now: Tick) -> F32 { seconds_in(max(now, @born) - @born) }

// A young trail keeps its shape. An old one is pulled into wisps.
pub fn Droplet.place(self, now: Tick) -> Vec2 {
  (start, seconds) = (@origin.place(), @seconds_old(now))
  velocity = vec2(0, sinking_speed(@mass)) + @drift
  start + velocity * seconds + eddies(start, seconds_in(now)) * (seconds.powi(3) * 0.024)
}

fn eddies(at: Vec2, time: F32) -> Vec2 {
  broad = vec2(sin(at.y * 0.045 + time * 0.11), cos(at.x * 0.04 - time * 0.09))
  fine = vec2(sin(at.y * 0.29 + broad.y * 4), cos(at.x * 0.26 + broad.x * 4))
  broad * 1.8 + fine * 0.45
}

// The same droplet, but gone by the time that it has fallen this far. An eddy may hurry it.
pub fn Droplet.landing_after(self, drop: F32) -> Droplet {
  mean_speed = (@place(@gone).y - @origin.place().y) / @seconds_old(@gone)
  speed = max(mean_speed, sinking_speed(@mass) + max(@drift.y, 0))
  ticks = u32((drop / speed * ticks_per_second).to_int_clamped(1, 3600))
  Droplet { ..self, gone: min(@gone, @born + ticks) }
}

// For this many ticks, a droplet's path is as good as straight.
const straight_ticks = 30

// The same droplet, but gone by the time that it sinks or drifts onto one of these plates.
pub fn Droplet.landing_on(self, plates: [Plate]) -> Droplet {
  if plates.is_empty() { return self }
  var from = @origin.place()
  for now in @born..@gone by straight_ticks {
    to = @place(now + straight_ticks)
    if plates.filter_map(plate => plate.catches(from, to)).min() is some(share) {
      ticks = u32((share * straight_ticks).to_int_clamped(1, straight_ticks))
      return Droplet { ..self, gone: min(@gone, now + ticks) }
    }

    from = to
  }

  self
}

// From 1 while it's fresh to 0 as it sinks out of the light.
pub fn Droplet.brightness(self, now: Tick) -> F32 {
  smoothstep(1, 0.25, @seconds_old(now) / @seconds_old(@gone))
}

test "a droplet sinks and fades" {
  droplet = Droplet { origin: Spot { x: 5000, y: 5000 }, mass: 2, born: 100, gone: 400 }
  expect droplet.place(100) == vec2(50, 50) and droplet.brightness(100) == 1
  expect droplet.place(280).y > 54 and 0.2 < droplet.brightness(280) < 0.8
  expect droplet.brightness(400) == 0
}
