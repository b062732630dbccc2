// The plates that one particle really went through or stopped in, whether or not its trail shows
// it.
import shading { Vec2 }
import ./bench { Bench, Face, Plate }
import ./particle { Particle }

// The particle went into a plate by a long face, when it had gone `along` millimeters.
pub data Entry { plate: Plate, face: Face, along: F32 }

// It came out by the other long face, when it had gone `left` millimeters.
pub data Passage { entry: Entry, left: F32 }

// `inside` has its entries into the plates that it's still in, since those can overlap.
pub data History {
  inside: List<Entry> = [],
  passages: List<Passage> = [],
  stopped_in: Plate? = none,
}

// Takes the particle as it is after a stride, when it has gone `along` millimeters.
pub fn History.note_stride(edit self, from: Vec2, particle: Particle, along: F32, bench: Bench) {
  // The stride that uses up its range may end beyond a thin plate, but leaves no trail there.
  if particle.has_stopped() {
    @stopped_in = bench.plate_at(from)
    return
  }

  to = particle.at
  for entry in @inside {
    if entry.plate.holds(to) or not bench.still_has(entry.plate) { continue }
    if entry.plate.face_toward(to) is some(exit) and exit != entry.face {
      @passages.push(Passage { entry, left: along })
    }
  }

  @inside.retain(entry => entry.plate.holds(to))
  for plate in bench.plates {
    if plate.holds(to) and not plate.holds(from) and plate.face_toward(from) is some(face) {
      @inside.push(Entry { plate, face, along })
    }
  }
}
