import shading { Vec2, vec2 }
import ./chamber { Chamber }
import ./helpers/setups {
  chamber_with, falling_alpha, falling_electron, fast_muon, lay, middle, send, spine_after,
  wait_ticks, whole,
}
import ./measurement { measure_all }
import ./particle { Particle }
import ./views/wording

fn plate_line(spine: Spine) -> Text { wording.plates(whole(spine).clues) }

fn first_line(chamber: Chamber) -> Text { plate_line(photo.spines_in(chamber)[0]) }

test "a trace goes through a plate just when it has points on both sides, however thin that is" {
  (metal, start) = (each(Metal.all), each(0, 1, 2))
  spine =
    spine_after(chamber_with(:plate(metal)), Particle { ..fast_muon, at: vec2(150, F32(start)) })
  for last, end in spine.knots {
    for first, begin in spine.knots[..last] {
      seen = clues_in(spine, first, last)
      expect seen.through() == if begin.at.y < 90 < end.at.y { [metal] } else { [] }
      expect seen.ends_at().is_empty()
    }
  }
}

test "a muon that falls through lead and then aluminum has them listed in the bench's order" {
  var chamber = chamber_with(:plate(:lead))
  lay(edit chamber, :plate(:aluminum), middle + vec2(0, 40))
  send(edit chamber, [fast_muon])
  expect first_line(chamber) == "Through aluminum · Through lead"
}

test "a plate that's been put in, moved or turned since counts for nothing" {
  (particle, line) = each((fast_muon, "Through lead"), (falling_electron, "Ends at lead"))
  var chamber = chamber_with(:plate(:lead)), empty = Chamber(1)
  send(edit chamber, [particle])
  lay(edit chamber, :plate(:copper), vec2(60, 160))
  expect first_line(chamber) == line

  (at, heading) = each((middle + vec2(1, 0), vec2(1, 0)), (middle, vec2(1, 0.01)))
  lay(edit chamber, :plate(:lead), at, heading: heading)
  expect first_line(chamber) == ""
  lay(edit chamber, :plate(:lead), middle)
  expect first_line(chamber) == ""

  send(edit empty, [particle])
  lay(edit empty, :plate(:lead), middle)
  expect first_line(empty) == ""
}

// The spine with just those of its knots that are at least this far above or below the lead, and
// with the nearest of them moved to exactly that distance.
fn cleared(spine: Spine, above: F32, below: F32) -> Spine {
  var knots = spine.knots.filter(knot => knot.at.y < 87 - above or knot.at.y > 93 + below)
  if knots.find_last_where(knot => knot.at.y < 90) is some(k) { knots[k].at.y = 87 - above }
  if knots.find_where(knot => knot.at.y > 90) is some(k) { knots[k].at.y = 93 + below }
  Spine { ..spine, knots }
}

test "15 mm from the plate is near enough, and 15.1 mm isn't" {
  muon = spine_after(chamber_with(:plate(:lead)), fast_muon)
  expect plate_line(cleared(muon, 15, 15)) == "Through lead"
  expect plate_line(cleared(muon, 15.1, 5)) == "" and plate_line(cleared(muon, 5, 15.1)) == ""

  stopped = spine_after(chamber_with(:plate(:lead)), falling_electron)
  expect plate_line(cleared(stopped, 15, 0)) == "Ends at lead"
  expect plate_line(cleared(stopped, 15.1, 0)) == ""
}

test "a trace ends at a plate only if it takes in the last point at that end" {
  stopped = spine_after(chamber_with(:plate(:lead)), falling_electron)
  last = stopped.knots.size - 1
  expect clues_in(stopped, 3, last) == Clues { stopped_in: :lead }
  expect clues_in(stopped, 0, last - 1) == Clues {}

  risen = spine_after(chamber_with(:plate(:aluminum)), Particle {
    ..falling_electron,
    at: middle,
    heading: vec2(0, -1),
  })

  expect clues_in(risen, 0, 5) == Clues { began_in: :aluminum }
  expect clues_in(risen, 1, 5) == Clues {}
}

test "both of a gamma ray's pair end at the lead that it was made in" {
  var chamber = chamber_with(:plate(:lead))
  send(edit chamber, setups.escaping_pair())
  for spine in photo.spines_in(chamber) {
    expect measure_all(spine)?.clues == Clues { made_in: :lead }
    expect plate_line(spine) == "Ends at lead"
  }
}

test "one that curls back into that lead ends at it twice, which is listed once" {
  spine = spine_after(chamber_with(:plate(:lead)), setups.returning_pair()[0])
  expect measure_all(spine)?.clues == Clues { made_in: :lead, stopped_in: :lead }
  expect plate_line(spine) == "Ends at lead"
}

test "a trail that merely starts or stops near a plate doesn't end at it" {
  alpha = each(falling_alpha(52), Particle { ..falling_alpha(4), heading: vec2(0, -1) })
  expect plate_line(spine_after(chamber_with(:plate(:lead)), alpha)) == ""
}

test "an alpha that clips a corner of the lead, or drifts round its end, never goes through" {
  set_time_limit(2m)
  (at, heading) = each(
    (vec2(188, 73.3), vec2(0.707, 0.707)),
    (vec2(187, 73), vec2(0.707, 0.707)),
    (vec2(202.6, 68), vec2(0, 1)),
    (vec2(97.4, 68), vec2(0, 1)),
  )

  var chamber = chamber_with(:plate(:lead), field: 0), was_on_both_sides = false
  chamber.admit(Particle { kind: :alpha, at, heading, range: 50 })
  for _ in 0..45 {
    wait_ticks(edit chamber, 10)
    found = measure_all(photo.spines_in(chamber)[0]) else continue
    expect found.clues.through().is_empty()
    heights = found.knots.map(knot => knot.at.y)
    if heights.any(y => y < 87) and heights.any(y => y > 93) { was_on_both_sides = true }
  }

  expect was_on_both_sides or heading.x > 0
}

test "a loop through a plate and back doesn't count if nothing shows on the far side" {
  spine = spine_after(chamber_with(:plate(:aluminum)), Particle {
    ..falling_electron,
    at: vec2(130, 70),
    heading: vec2(0, 1),
    range: 300,
  })

  expect measure_all(spine) is some(found) and found.clues.crossings.size >= 2
  above = Spine { ..spine, knots: spine.knots.filter(knot => knot.at.y < 90) }
  expect measure_all(above)?.clues.through().is_empty() == true
}

fn expect_points_on_both_sides(chamber: Chamber) {
  for found in photo.spines_in(chamber).filter_map(spine => measure_all(spine)) {
    for plate in chamber.bench.plates.filter(one => found.clues.through().has(one.metal)) {
      across = found.knots.map(knot => plate.piece.heading.cross(knot.at - plate.piece.at))
      expect across.any(y => y < 0) and across.any(y => y >= 0)
    }
  }
}

// In each of these, all that's left of a trail is on one side of a plate, and runs past its end.
test "a trail that went through a plate doesn't read so once it only shows on one side" {
  expect_points_on_both_sides(setups.drawn_chamber(each(5799, 6203, 6297, 20220, 23223, 49962)))
}

// Where a trail's droplets formed is a witness to its particle's path that owes nothing to its
// history.
test "in drawn set-ups, what goes through a plate made droplets on both sides, and shows on both" (
  seed: u16,
) {
  set_time_limit(3m)
  var chamber = setups.drawn_setup(seed), origins = Map<u32, List<Vec2>>()
  for _ in 0..420 {
    chamber.tick()
    for droplet in chamber.mist.alcohol.droplets {
      if droplet.born == chamber.mist.now {
        origins.get_or_insert(droplet.trail, []).push(droplet.origin.place())
      }
    }
  }

  expect_points_on_both_sides(chamber)
  for found in photo.spines_in(chamber).filter_map(spine => measure_all(spine)) {
    for plate in chamber.bench.plates.filter(one => found.clues.through().has(one.metal)) {
      formed = origins.get(found.trail.id) else panic("it has no droplets")
      across = formed.map(place => plate.piece.heading.cross(place - plate.piece.at))
      expect across.any(y => y < 0) and across.any(y => y > 0)

      // The verdict relies on these.
      kind = found.trail.particle.kind
      expect kind != :alpha and (kind != :proton or plate.metal == :aluminum)
    }
  }
}
