// What the traced part of a trail shows of the plates. The particle's origin and history say what
// happened, and the trail's knots say whether it can be seen.
import ./bench { Bench, Metal, Plate }
import ./history { Passage }
import ./photo { Knot, Spine, stretch_length }

// A knot is at a plate if it's within this many millimeters of it.
const nearness = 15

// The trace goes through a plate just before its knot number `after`.
pub data Crossing { metal: Metal, after: Size }

// The last three are the plates at which the trace ends: one in which a gamma ray made the
// particle, one in which it began in some other way, and one that stopped it.
pub data Clues {
  crossings: List<Crossing> = [],
  made_in: Metal? = none,
  began_in: Metal? = none,
  stopped_in: Metal? = none,
}

// These two are in the bench's order, and so say nothing of which way the particle went.
pub fn Clues.through(self) -> List<Metal> {
  claim every metal: Metal {
    result.has(metal) == any one in @crossings { one.metal == metal }
  }

  Metal.all.filter(metal => @crossings.any(crossing => crossing.metal == metal))
}

pub fn Clues.ends_at(self) -> List<Metal> {
  claim every metal: Metal {
    result.has(metal) == (@made_in == metal or @began_in == metal or @stopped_in == metal)
  }

  Metal.all.filter(metal => @made_in == metal or @began_in == metal or @stopped_in == metal)
}

// Reads a trace from one knot to another.
pub fn clues_in(spine: Spine, first: Size, last: Int) -> Clues {
  require first <= last < spine.knots.size
  claim result.are_true_to(spine, first, last)

  (knots, history, bench) = (spine.knots[first..last + 1], spine.trail.history, spine.bench)
  var found = Clues {
    crossings: history.passages.filter_map(passage => crossing_of(passage, knots, bench)),
  }

  if first == 0 {
    match spine.trail.particle.origin {
      :gamma_ray_in(plate) => found.made_in = metal_beside(spine.knots[first], plate, bench)
      :plate(plate) => found.began_in = metal_beside(spine.knots[first], plate, bench)
      :sky | :vapor => {}
    }
  }

  if last == spine.knots.size - 1 and history.stopped_in is some(plate) {
    found.stopped_in = metal_beside(spine.knots[last], plate, bench)
  }

  found
}

fn is_at(knot: Knot, plate: Plate) -> Bool { plate.distance_to(knot.at) <= nearness }

fn metal_beside(end: Knot, plate: Plate, bench: Bench) -> Metal? {
  if bench.still_has(plate) and is_at(end, plate) { plate.metal } else { none }
}

fn crossing_of(passage: Passage, knots: [Knot], bench: Bench) -> Crossing? {
  claim match result {
    some(crossing) => crossing.metal == passage.entry.plate.metal
      and shows_passage(knots, crossing.after, passage, bench)
    none => every after in 1..knots.size { not shows_passage(knots, after, passage, bench) }
  }

  if not bench.still_has(passage.entry.plate) { return none }
  for after in 1..knots.size {
    invariant every earlier in 1..after { not shows_passage(knots, earlier, passage, bench) }

    if lies_between(passage, knots[after - 1], knots[after])
        and shows_both_sides(passage, knots, after) {
      return Crossing { metal: passage.entry.plate.metal, after }
    }
  }

  none
}

// One stretch can have droplets on both sides of a thin plate, and a whole loop can be missing
// between two knots. So it isn't enough that their stretches are in order: neither may lie over the
// wrong face.
fn lies_between(passage: Passage, before: Knot, after: Knot) -> Bool {
  (plate, way_in) = (passage.entry.plate, passage.entry.face)
  F32(before.stretch * stretch_length) < passage.entry.along
    and F32((after.stretch + 1) * stretch_length) > passage.left
    and (plate.face_toward(before.at) else way_in) == way_in
    and plate.face_toward(after.at) != way_in
    and is_at(before, plate)
    and is_at(after, plate)
}

// A knot that's beyond the plate's end is over neither face, and may have sunk past it. So the
// trace also has to come from the one side, and get to the other.
fn shows_both_sides(passage: Passage, knots: [Knot], after: Size) -> Bool {
  (plate, way_in) = (passage.entry.plate, passage.entry.face)
  knots[..after].any(knot => plate.side_of(knot.at) == way_in)
    and knots[after..].any(knot => plate.side_of(knot.at) != way_in)
}

// ## What the claims mean
// These spell out their own limits, so that a slip in the code above can't change them too.

// Whether these are just the clues that a trace from one knot to another shows.
pub spec fn Clues.are_true_to(self, spine: Spine, first: Int, last: Int) -> Bool {
  require 0 <= first <= last < spine.knots.size

  (knots, history, bench) = (spine.knots[first..last + 1], spine.trail.history, spine.bench)
  none_is_made_up = every crossing in @crossings {
    any passage in history.passages {
      passage.entry.plate.metal == crossing.metal
        and shows_passage(knots, crossing.after, passage, bench)
    }
  }

  none_is_missing = every passage in history.passages {
    if is_shown(passage, knots, bench) {
      any crossing in @crossings { crossing.metal == passage.entry.plate.metal }
    }
  }

  each_counts_once =
    @crossings.size == history.passages.count(passage => is_shown(passage, knots, bench))

  origin = spine.trail.particle.origin
  made_in = if origin is :gamma_ray_in(plate) { some(plate) } else { none }
  began_in = if origin is :plate(plate) { some(plate) } else { none }

  none_is_made_up
    and none_is_missing
    and each_counts_once
    and @made_in == end_shown(first == 0, spine.knots[first], made_in, bench)
    and @began_in == end_shown(first == 0, spine.knots[first], began_in, bench)
    and @stopped_in
      == end_shown(last == spine.knots.size - 1, spine.knots[last], history.stopped_in, bench)
}

spec fn is_shown(passage: Passage, knots: [Knot], bench: Bench) -> Bool {
  any after in 1..knots.size { shows_passage(knots, after, passage, bench) }
}

spec fn shows_passage(knots: [Knot], after: Int, passage: Passage, bench: Bench) -> Bool {
  if not (1 <= after < knots.size) { return false }
  (plate, from, to) = (passage.entry.plate, knots[after - 1], knots[after])
  bench.still_has(plate)
    and F32(from.stretch * 3) < passage.entry.along
    and F32((to.stretch + 1) * 3) > passage.left
    and plate.distance_to(from.at) <= 15
    and plate.distance_to(to.at) <= 15
    and (plate.face_toward(from.at) is none or plate.face_toward(from.at) == passage.entry.face)
    and plate.face_toward(to.at) != passage.entry.face
    and (any knot in knots[..after] { plate.side_of(knot.at) == passage.entry.face })
    and (any knot in knots[after..] { plate.side_of(knot.at) != passage.entry.face })
}

spec fn end_shown(is_last_point: Bool, end: Knot, met: Plate?, bench: Bench) -> Metal? {
  if is_last_point
      and met is some(plate)
      and bench.still_has(plate)
      and plate.distance_to(end.at) <= 15 {
    plate.metal
  } else {
    none
  }
}
