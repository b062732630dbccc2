// Holds the readings of real trails, in drawn set-ups, up to what really made them. Trails wander
// and drift, so some readings mislead. Each limit here is a little beyond today's rate, so that a
// change that makes it worse is noticed.
import random
import shading { vec2 }
import ./arrivals
import ./bench { Metal }
import ./chamber { Chamber }
import ./dice { any_direction }
import ./droplet { seconds_in }
import ./examiner
import ./helpers/setups { drawn_chamber, empty_chamber, lay, spine_after }
import ./kinds { Kind }
import ./measurement { Measurement, measure_all }
import ./particle { Particle }
import ./photo
import ./reading { Reading }

data Sighting { kind: Kind, seconds_old: F32, reading: Reading, makes_question: Bool }

fn sighting_of(found: Measurement, chamber: Chamber) -> Sighting {
  Sighting {
    kind: found.trail.particle.kind,
    seconds_old: seconds_in(chamber.mist.now - found.trail.born),
    reading: found.reading,
    makes_question: examiner.question_about(found) is not none,
  }
}

// Every trail that shows enough for a radius, with the magnet at 20% or more.
fn survey() -> List<Sighting> {
  var sightings = List<Sighting>()
  for seed in 0..400 {
    chamber = drawn_chamber(seed)
    for found in photo.spines_in(chamber).filter_map(spine => measure_all(spine)) {
      if chamber.field.abs() < 20 or found.reading.bend == :unknown { continue }
      sightings.push(sighting_of(found, chamber))
    }
  }

  sightings
}

// A rate means little unless there are plenty of trails to take it from.
fn percent_of(sightings: [Sighting], holds: fn(Sighting) -> Bool) -> F64 {
  expect sightings.size >= 50
  100.0 * F64(sightings.count(holds)) / F64(sightings.size)
}

// A positive charge turns clockwise in a field that points out of the picture.
fn turns_backwards(seen: Sighting) -> Bool {
  is_clockwise = seen.kind.is_positive == (seen.reading.field > 0)
  seen.reading.curl == if is_clockwise { :counterclockwise } else { :clockwise }
}

test "many light trails give their turning, which is seldom backwards, and then makes no question" {
  set_time_limit(2m)
  all = survey()
  light = all.filter(seen => seen.kind.is_light())
  expect percent_of(light, seen => seen.reading.curl is not none) >= 52

  turning = all.filter(seen => seen.reading.curl is not none)
  expect percent_of(turning, turns_backwards) <= 2.5
  expect percent_of(turning.filter(seen => seen.seconds_old < 2), turns_backwards) <= 1.5
  expect percent_of(turning.filter(seen => seen.reading.field.abs() < 40), turns_backwards) <= 6
  expect not turning.any(seen => turns_backwards(seen) and seen.makes_question)
}

fn reads_as_tight_as_an_electron(seen: Sighting) -> Bool {
  seen.reading.bend is :radius(radius) and radius * seen.reading.field.abs() / 100 <= 80
}

test "a heavy trail seldom reads as tight as an electron's until it's old, and then makes no question" {
  set_time_limit(2m)
  heavy = survey().filter(seen => not seen.kind.is_light())
  for (from, to, most_percent) in [(0, 3, 0.3), (3, 4, 3.0), (4, 5, 22.0), (4, 12, 42.0)] {
    of_age = heavy.filter(seen => F32(from) <= seen.seconds_old < F32(to))
    expect percent_of(of_age, reads_as_tight_as_an_electron) <= most_percent
  }

  expect not heavy.any(seen => reads_as_tight_as_an_electron(seen) and seen.makes_question)
}

table Age | from: F32 | to: F32 {
  fresh   | 0         | 2
  sinking | 2         | 4
  fading  | 4         | 12
}

// The least percentages that fit their own entry in the field guide, and that make a question. An
// alpha that's cut short often fits every entry.
table least_percents(kind: Kind, age: Age) -> (F64, F64) {
  :electron or :positron | :fresh or :sinking => (97, 93)
  :electron or :positron | :fading            => (94, 91)
  :muon                  | :fresh             => (98, 96)
  :muon                  | :sinking           => (97, 95)
  :muon                  | :fading            => (88, 87)
  :proton                | :fresh             => (96, 76)
  :proton                | :sinking           => (80, 74)
  :proton                | :fading            => (31, 28)
  :alpha                 | :fresh             => (96, 69)
  :alpha                 | :sinking           => (95.8, 69)
  :alpha                 | :fading            => (41, 31)
}

test "the field guide describes real trails of every kind and age, among plates and sources" {
  set_time_limit(2m)
  all = survey()
  for kind in Kind.all {
    for age in Age.all {
      group = all.filter(seen => seen.kind == kind and age.from <= seen.seconds_old < age.to)
      (fitting, asked) = least_percents(kind, age)
      expect percent_of(group, seen => seen.reading.fits(kind)) >= fitting
      expect percent_of(group, seen => seen.makes_question) >= asked
    }
  }
}

// Few trails of the drawn set-ups have an arrow. These have a plate at any angle, with a source 25
// mm from each face, and a shower at some time in their seven seconds.
fn chamber_for_arrows(seed: Int) -> Chamber {
  var chamber = Chamber(seed), rng = random.stream(seed, 9)
  chamber.field = reading.Field.of((20 + rng.below(17) * 5) * (rng.below(2) * 2 - 1))
    else panic("it's too strong")
  (heading, shower_tick) = (any_direction(edit rng), rng.below(420))
  lay(edit chamber, :plate(Metal.all[seed % 3]), vec2(150, 90), heading: heading)
  lay(edit chamber, :source(:sodium), vec2(150, 90) + heading.perpendicular() * 25)
  lay(edit chamber, :source(:strontium), vec2(150, 90) - heading.perpendicular() * 25)
  for tick in 0..420 {
    if tick == shower_tick { chamber.call_shower() }
    chamber.tick()
  }

  chamber
}

test "an arrow seldom points backwards, even on an old trail, and then makes no question" {
  set_time_limit(20m)
  var all = List<Sighting>(), backward = List<Sighting>()
  for seed in 0..600 {
    chamber = chamber_for_arrows(seed)
    for found in photo.spines_in(chamber).filter_map(spine => measure_all(spine)) {
      arrow = found.sides?.arrow else continue
      all.push(sighting_of(found, chamber))

      // Knots are in the order that the particle went.
      if arrow.from == found.knots[found.clues.crossings[0].after].at {
        backward.push(sighting_of(found, chamber))
      }
    }
  }

  for (age, most_percent) in [(Age.fresh, 0.5), (Age.sinking, 1.2), (Age.fading, 4.5)] {
    of_age = all.filter(seen => age.from <= seen.seconds_old < age.to)
    expect percent_of(of_age, seen => backward.has(seen)) <= most_percent
  }

  expect not backward.any(seen => seen.makes_question)
}

test "with the box empty, 19 in 20 fresh trails make a question, however the magnet is set" {
  set_time_limit(2m)
  (kind, field) = (each(Kind.all), each(-100, -40, -20, 0, 15, 20, 60))
  var rng = random.new(7), sent = 0, asked = 0
  while sent < 60 {
    particle = arrivals.stray(edit rng, kind, field)

    // In a weak field, a slow muon's wandering can outweigh its bend.
    if is_spent_muon(particle) and field.abs() is 20..=40 { continue }

    spine = spine_after(empty_chamber(field: field, seed: sent), particle, ticks: 80)
    sent += 1
    found = measure_all(spine) else continue
    if examiner.question_about(found) is not none { asked += 1 }
  }

  expect asked >= 57
}

// A rate over all of a kind can hide a few that the guide leaves out. So this takes each twentieth
// by itself, from the slowest to the fastest.
test "the field guide describes the fresh trails of each kind, however slow or fast they are" {
  set_time_limit(2m)
  (kind, field) = (each(Kind.all), each(-100, 80))
  var rng = random.new(7)
  particles = List.filled_by(600, _ => arrivals.stray(edit rng, kind, field))
  var seed = 0
  for alike in particles.sorted_by(particle => particle.range).chunks(30) {
    var fitting = 0
    for particle in alike {
      seed += 1
      spine = spine_after(empty_chamber(field: field, seed: seed), particle)
      found = measure_all(spine) else continue
      if found.reading.fits(kind) { fitting += 1 }
    }

    expect fitting >= 27
  }
}

// These stop in the box.
fn is_spent_muon(particle: Particle) -> Bool { particle.kind == :muon and particle.range < 160 }

test "about one muon in twelve is slow" {
  var rng = random.new(7)
  muons = List.filled_by(11_000, _ => arrivals.stray(edit rng, :muon, 80))
  expect 800 < muons.count(is_spent_muon) < 1000
}

test "with the box empty, nine in ten slow muons make a question at 80%, and fewer in a weak field" {
  set_time_limit(2m)
  (field, least_percent) = each((80, 90), (-80, 90), (40, 80), (20, 66), (-20, 66))
  var rng = random.new(7), sent = 0, asked = 0
  while sent < 300 {
    particle = arrivals.stray(edit rng, :muon, field)
    if not is_spent_muon(particle) { continue }

    sent += 1
    spine = spine_after(empty_chamber(field: field, seed: sent), particle)
    found = measure_all(spine) else continue
    if examiner.question_about(found) is not none { asked += 1 }
  }

  expect asked * 100 >= sent * least_percent
}
