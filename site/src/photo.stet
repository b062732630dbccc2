// What shows in a frozen frame: a line of knots for each trail. That's taken from the droplets that
// still show, where they're now drawn, and never from the path that its particle really took.
import shading { Vec2 }
import ./bench { Bench }
import ./chamber { Chamber }
import ./droplet { Droplet, Tick }
import ./gas
import ./trail { Trail }

// A trail is measured in stretches of this many millimeters.
pub const stretch_length = 3

// A stretch shows if it has this many droplets in view that are at least this bright.
const fewest_droplets = 2
const least_brightness = 0.15

// The middle of the droplets in one stretch. Stretches are numbered from the trail's start. A knot
// `is_past_cover` if a plate or a source hides some of the way from the knot before it.
pub data Knot { stretch: Int, at: Vec2, is_past_cover: Bool = false }

// The line down the middle of a trail, with a knot for each stretch that shows. `bench` is as it
// was when the frame was frozen.
pub data Spine { trail: Trail, knots: List<Knot>, bench: Bench = Bench() }

pub fn spines_in(chamber: Chamber) -> List<Spine> {
  claim are_all_that_shows(result, chamber)

  now = chamber.mist.now
  bright = chamber.mist.alcohol.droplets
    .filter(droplet => droplet.brightness(now) >= least_brightness)
    .group_by(droplet => droplet.trail)
  chamber.trails.map(trail => Spine {
    trail,
    knots: knots_of(bright.get(trail.id) else [], trail.length, chamber.bench, now),
    bench: chamber.bench,
  })
}

pub fn stretch_at(along: F32) -> Int { (along / stretch_length).floor().to_int_clamped(0, 9999) }

// Takes the bright droplets of one trail, which is `length` long.
fn knots_of(droplets: [Droplet], length: F32, bench: Bench, now: Tick) -> List<Knot> {
  claim mark_what_shows(result, droplets, bench, now)

  size = stretch_at(length) + 1
  var sums = List.filled(size, Vec2.zero()), counts = List.filled(size, 0)
  for done, droplet in droplets {
    invariant every stretch in 0..size {
      counts[stretch] == seen_in(stretch, droplets[..done], bench, now).size
        and identical(
          sums[stretch],
          sum_of_places(seen_in(stretch, droplets[..done], bench, now), now),
        )
    }

    invariant every stretch: Int {
      0 <= stretch < size or seen_in(stretch, droplets[..done], bench, now).size == 0
    }

    place = droplet.place(now)
    if not is_in_view(place, bench) { continue }
    sums[stretch_at(droplet.along)] += place
    counts[stretch_at(droplet.along)] += 1
  }

  var knots = List<Knot>()
  for stretch, count in counts {
    invariant every knot in knots { 0 <= knot.stretch < stretch }

    invariant every earlier in 0..stretch {
      middle_of(earlier, droplets, bench, now) is none
        or any knot in knots { knot.stretch == earlier }
    }

    // Each knot is strung onto the one before it as it's added.
    invariant every k in 1..knots.size {
      knots[k - 1].stretch < knots[k].stretch
        and knots[k].is_past_cover == is_hidden_between(knots[k - 1].at, knots[k].at, bench)
    }

    if count < fewest_droplets { continue }
    at = sums[stretch] / F32(count)
    if not is_in_view(at, bench) { continue }
    is_past_cover = knots.last() is some(before) and is_hidden_between(before.at, at, bench)
    knots.push(Knot { stretch, at, is_past_cover })
  }

  knots
}

fn is_in_view(place: Vec2, bench: Bench) -> Bool { gas.contains(place) and not bench.hides(place) }

// A thin plate fits between one knot and the next, so this looks at several places on the way. Old
// knots stray apart, so those places are kept within a millimeter of each other.
fn is_hidden_between(from: Vec2, to: Vec2, bench: Bench) -> Bool {
  steps = (to - from).length().ceil().to_int_clamped(8, 999)
  for step in 1..steps {
    if bench.hides(from.mix(to, F32(step) / F32(steps))) { return true }
  }

  false
}

pub fn places_of(knots: [Knot]) -> List<Vec2> { knots.map(knot => knot.at) }

// ## What the claims mean
// These spell out their own limits, so that a slip in the code above can't change them too.

pub spec fn are_all_that_shows(spines: [Spine], chamber: Chamber) -> Bool {
  spines.size == chamber.trails.size and every k, spine in spines {
    identical(spine.trail, chamber.trails[k])
      and identical(spine.bench, chamber.bench)
      and spine.is_true_to(chamber)
  }
}

// Whether this is the line of just what shows of its trail.
spec fn Spine.is_true_to(self, chamber: Chamber) -> Bool {
  now = chamber.mist.now
  bright = chamber.mist.alcohol.droplets.filter(droplet => droplet.brightness(now) >= 0.15)
  mark_what_shows(@knots, bright.filter(droplet => droplet.trail == @trail.id), chamber.bench, now)
}

spec fn mark_what_shows(knots: [Knot], droplets: [Droplet], bench: Bench, now: Tick) -> Bool {
  none_is_made_up = every knot in knots {
    identical(middle_of(knot.stretch, droplets, bench, now), some(knot.at))
  }

  none_is_missing = every stretch: Int {
    middle_of(stretch, droplets, bench, now) is none
      or any knot in knots { knot.stretch == stretch }
  }

  none_is_made_up and none_is_missing and are_strung_in_order(knots, bench)
}

spec fn are_strung_in_order(knots: [Knot], bench: Bench) -> Bool {
  every k in 1..knots.size {
    knots[k - 1].stretch < knots[k].stretch
      and knots[k].is_past_cover == is_hidden_between(knots[k - 1].at, knots[k].at, bench)
  }
}

// This is none unless the stretch shows.
spec fn middle_of(stretch: Int, droplets: [Droplet], bench: Bench, now: Tick) -> Vec2? {
  seen = seen_in(stretch, droplets, bench, now)
  if seen.size < 2 { return none }
  middle = sum_of_places(seen, now) / F32(seen.size)
  if gas.contains(middle) and not bench.hides(middle) { middle } else { none }
}

spec fn seen_in(stretch: Int, droplets: [Droplet], bench: Bench, now: Tick) -> [Droplet] {
  droplets.filter(droplet => {
    place = droplet.place(now)
    stretch_at(droplet.along) == stretch and gas.contains(place) and not bench.hides(place)
  })
}

spec fn sum_of_places(droplets: [Droplet], now: Tick) -> Vec2 {
  last = droplets.last() else return Vec2.zero()
  sum_of_places(droplets[..droplets.size - 1], now) + last.place(now)
}
