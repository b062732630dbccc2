import shading { vec2 }
import ./bench { Metal }
import ./droplet { Droplet }
import ./helpers/setups { chamber_with, fast_muon, send, wait_ticks }
import ./kinds { Kind }

const alpha = Particle { kind: :alpha, at: vec2(100, 52), heading: vec2(1, 0), range: 40 }

// The droplets of the newest trail of this kind.
fn droplets_of(chamber: Chamber, kind: Kind) -> List<Droplet> {
  newest = chamber.trails.last_where(trail => trail.particle.kind == kind)
    else panic("there's no such trail")
  chamber.mist.alcohol.droplets.filter(droplet => droplet.trail == newest.id)
}

test "an alpha's trail is short and thick, and a muon's is long and thin" {
  var chamber = Chamber(1)
  send(edit chamber, [alpha])
  thick = droplets_of(chamber, :alpha)
  expect thick.size > 800 and thick.all(droplet => 96 < droplet.origin.place().x < 144)

  send(edit chamber, [Particle { ..fast_muon, at: vec2(200, 0), range: 5000 }])
  thin = droplets_of(chamber, :muon)
  expect 400 < thin.size < 600 and thin.any(droplet => droplet.origin.place().y > 170)
}

test "a patch that many trails have used shows little of the next, and then recovers" {
  var chamber = Chamber(1)
  send(edit chamber, [alpha])
  fresh = droplets_of(chamber, :alpha).size
  send(edit chamber, List.filled(40, alpha), ticks: 15)
  send(edit chamber, [alpha])
  expect droplets_of(chamber, :alpha).size < fresh / 4

  wait_ticks(edit chamber, 600)
  send(edit chamber, [alpha])
  expect droplets_of(chamber, :alpha).size > fresh * 9 / 10
}

test "a trail is remembered for as long as it has droplets, and no longer than twelve seconds" {
  var chamber = Chamber.opening(1)
  for _ in 0..24 {
    wait_ticks(edit chamber, 30)
    ids = chamber.trails.map(trail => trail.id)
    expect chamber.mist.alcohol.droplets.all(
      seen => seen.trail == droplet.no_trail or ids.has(seen.trail)
    )
  }

  expect chamber.trails.is_empty()
}

test "every kind arrives by itself within half a minute" {
  var chamber = Chamber(1), seen = Set<Kind>()
  for _ in 0..30 * 60 {
    chamber.tick()
    for trail in chamber.trails { seen.add(trail.particle.kind) }
  }

  expect seen.size == 5
}

fn gets_through(metal: Metal, kind: Kind, range: F32) -> Bool {
  var chamber = chamber_with(:plate(metal))
  send(edit chamber, [Particle { kind, at: vec2(150, 82), heading: vec2(0, 1), range }])
  droplets_of(chamber, kind).any(droplet => droplet.origin.place().y > 96)
}

test "each plate stops what its label says, and lets the rest through" {
  expect not gets_through(:aluminum, :alpha, 50) and gets_through(:aluminum, :proton, 100)
  expect not gets_through(:copper, :proton, 130) and gets_through(:copper, :electron, 400)
  expect not gets_through(:lead, :electron, 400) and gets_through(:lead, :muon, 1200)
}

test "a plate that's said to stop a kind does, even the fastest that arrive, at point-blank range" {
  var rng = random.new(1)
  for kind in Kind.all {
    ranges = List.filled_by(2000, _ => arrivals.stray(edit rng, kind, 0).range)
    for metal in Metal.all.filter(metal => bench.always_stops(metal, kind)) {
      var chamber = chamber_with(:plate(metal))
      at = vec2(150, 89.9 - metal.thickness / 2)
      send(edit chamber, [Particle { kind, at, heading: vec2(0, 1), range: ranges.max() else 0 }])
      expect chamber.trails[0].history.stopped_in?.metal == metal
    }
  }
}

test "a source gives off its own kind, but only in the box" {
  var chamber = chamber_with(:source(:sodium)), emitted = List<Particle>()
  for _ in 0..600 {
    emitted.append(arrivals.from_sources(edit chamber.rng, chamber.bench))
    expect arrivals.from_sources(edit chamber.rng, Bench()).is_empty()
  }

  expect 10 < emitted.size < 30
  expect emitted.all(one => one.kind == :positron and (one.at - vec2(150, 90)).length() < 5)
}

test "a muon that stops decays to one fast electron, at that place" {
  var chamber = Chamber(1)
  send(edit chamber, [Particle { ..fast_muon, range: 90 }])
  end = chamber.trails[0].particle.at
  [electron] = chamber.trails.filter(trail => trail.length + trail.particle.range > 300)
    else panic("there should be one")
  expect electron.particle.kind == :electron
  first = chamber.mist.alcohol.droplets.first_where(droplet => droplet.trail == electron.id)
  expect first is some(droplet) and (droplet.origin.place() - end).length() < 3
}

test "chilling exhausts a patch, and a trail has a gap there" {
  var chamber = Chamber(1)
  for _ in 0..90 {
    chamber.settle()
    chamber.chill(vec2(150, 90))
  }

  send(edit chamber, [fast_muon])
  heights = droplets_of(chamber, :muon).map(droplet => droplet.origin.place().y)
  expect heights.any(y => y < 60) and heights.any(y => y > 120)
  expect not heights.any(y => 80 < y < 100)
}

test "a trail that a plate has stopped lands on it, and doesn't sink through" {
  var chamber = chamber_with(:plate(:aluminum))
  send(edit chamber, [Particle { ..alpha, at: vec2(150, 70), heading: vec2(0, 1) }])
  droplets = droplets_of(chamber, :alpha)
  expect droplets.size > 300
  for tick in 60..500 {
    now = u32(tick)
    expect droplets.all(droplet => droplet.brightness(now) < 0.15 or droplet.place(now).y < 94)
  }
}

test "a trail that an upright plate has stopped doesn't drift through it" {
  height = F32(each(20, 50, 80, 110, 140))
  var chamber = chamber_with(:plate(each(Metal.all)), at: vec2(150, height), heading: vec2(0, 1))
  send(edit chamber, [Particle { ..alpha, at: vec2(125, height) }])
  droplets = droplets_of(chamber, :alpha)
  expect droplets.size > 300
  for tick in 60..500 by 10 {
    now = u32(tick)
    expect droplets.all(droplet => droplet.brightness(now) < 0.15 or droplet.place(now).x < 150)
  }
}

// Whether a short move goes from one side of a plate to the other, well clear of its ends.
fn goes_through(plate: bench.Piece, from: Vec2, to: Vec2) -> Bool {
  (before, after) = (from - plate.at, to - plate.at)
  plate.heading.cross(before) * plate.heading.cross(after) < 0
    and plate.heading.dot(after).abs() < 50
}

test "no droplet that shows goes through a plate, however the plates are laid" (seed: u16) {
  set_time_limit(2m)
  chamber = setups.drawn_chamber(seed)
  plates = chamber.bench.pieces().filter(piece => piece.tool is :plate(_) and piece.is_in_box())
  for droplet in chamber.mist.alcohol.droplets.chunks(10).map(ten => ten[0]) {
    for now in droplet.born + 6..droplet.gone by 6 {
      if droplet.brightness(now) < 0.15 { break }
      (from, to) = (droplet.place(now - 6), droplet.place(now))
      expect not plates.any(plate => goes_through(plate, from, to))
    }
  }
}

test "a source in a running chamber leaves trails" {
  var chamber = chamber_with(:source(:americium))
  for _ in 0..600 { chamber.tick() }
  expect chamber.trails.count(trail => trail.particle.kind == :alpha) > 14
}

test "each tick takes away just the droplets whose time is up" {
  var chamber = Chamber.opening(1), fallen = 0
  for _ in 0..480 {
    earlier = copy chamber.mist.alcohol.droplets
    chamber.tick()
    now = chamber.mist.now
    kept = chamber.mist.alcohol.droplets.filter(droplet => droplet.born < now)
    expect kept == earlier.filter(droplet => droplet.gone > now)
    fallen += earlier.size - kept.size
  }

  expect fallen > 5000
}
