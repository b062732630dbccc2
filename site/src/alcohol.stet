// The box is sealed, so its alcohol only ever goes round: from the pool to the vapor, from the
// vapor to droplets, and from droplets back to the pool. Other modules can only move it through
// these methods, so the rules here hold whatever they do.
import ./droplet { Droplet, Tick }
import ./gas { Patch, patch_count }

pub const total = 1_000_000

// The most vapor that a patch can hold.
pub const saturated = 400

// A patch with no more vapor than this is exhausted: nothing can condense in it.
pub const exhausted = 100

pub type Vapor = Int where 0 <= it <= saturated

pub type Alcohol {
  pub readonly vapor: List<Vapor>,
  pub readonly droplets: List<Droplet>,
  pub readonly pool: Int,
} where vapor.size == patch_count
  claim @vapor.sum() + @droplets.sum(mass_of) + @pool == total
  claim @pool >= 0

fn mass_of(droplet: Droplet) -> Int { droplet.mass }

pub fn Alcohol.new() -> Alcohol {
  Alcohol {
    vapor: List.filled(patch_count, saturated),
    droplets: [],
    pool: total - patch_count * saturated,
  }
}

// Makes the droplet out of the vapor of its own patch, if that has enough to spare.
pub fn Alcohol.condense(edit self, droplet: Droplet) {
  spec home = droplet.origin.patch()
  spec has_enough = (old @vapor)[home] - droplet.mass >= exhausted

  claim if has_enough { identical(@droplets, old @droplets + [droplet]) }
  claim if has_enough { @vapor[home] == (old @vapor)[home] - droplet.mass }
  claim if not has_enough { identical(self, old self) }
  claim every other in 0..patch_count { other == home or @vapor[other] == (old @vapor)[other] }

  // An exhausted patch shows no trail.
  claim if (old @vapor)[home] <= exhausted { @droplets.size == old @droplets.size }

  patch = droplet.origin.patch()
  if @vapor[patch] - droplet.mass < exhausted { return }
  @vapor[patch] -= droplet.mass
  @droplets.push(droplet)
}

// The droplets whose time is up join the pool.
pub fn Alcohol.rain(edit self, now: Tick) {
  claim @vapor == old @vapor
  claim identical(@droplets, (old @droplets).filter(droplet => droplet.gone > now))

  @pool += @droplets.filter(droplet => droplet.gone <= now).sum(mass_of)
  @droplets.retain(droplet => droplet.gone > now)
}

// Moves as much of `amount` from the pool to a patch as the one has and the other can hold.
pub fn Alcohol.evaporate(edit self, patch: Patch, amount: Vapor) {
  claim @vapor[patch] == min(old @vapor[patch] + min(amount, old @pool), saturated)
  claim identical(@droplets, old @droplets)

  moved = min(min(amount, @pool), saturated - @vapor[patch])
  @vapor[patch] += moved
  @pool -= moved
}

// Lets a sixteenth of the difference between two patches seep from the richer to the poorer.
pub fn Alcohol.seep(edit self, a: Patch, b: Patch) {
  claim (@vapor[a] - @vapor[b]).abs() <= (old @vapor[a] - old @vapor[b]).abs()
  claim @pool == old @pool and identical(@droplets, old @droplets)

  moved = (@vapor[a] - @vapor[b]) / 16
  @vapor[a] -= moved
  @vapor[b] += moved
}

pub data Tally { vapor: Int, droplets: Int, pool: Int }

// Counts each of the three afresh, for the page to show.
pub fn Alcohol.tally(self) -> Tally {
  claim result.vapor + result.droplets + result.pool == 1_000_000

  Tally { vapor: @vapor.sum(), droplets: @droplets.sum(mass_of), pool: @pool }
}
