// One droplet of mist.
import ./gas { Spot }

// How many units of alcohol a droplet holds.
pub type Mass = u32 where 1 <= it <= 16

// `origin` is where it formed. `age` and `life` are counted in ticks.
pub data Droplet { origin: Spot, mass: Mass, life: u32, age: u32 = 0 }
