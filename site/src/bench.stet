// The things that the visitor can carry from the bench into the box.
import shading { Vec2, sign, vec2 }
import ./gas
import ./kinds { Kind }

// A millimeter of a plate slows a particle as much as `density` millimeters of gas.
pub table Metal | title: Str | note: Str              | thickness: F32 | density: F32 {
  aluminum      | "Aluminum" | "stops alphas"         | 1.5            | 40
  copper        | "Copper"   | "stops protons too"    | 3              | 50
  lead          | "Lead"     | "stops most electrons" | 6              | 75
}

// Whether no particle of this kind ever gets through.
pub table always_stops(metal: Metal, kind: Kind) -> Bool {
  _                | :alpha  => true
  :copper or :lead | :proton => true
  _                | _       => false
}

// A source gives off `rate` particles a second.
pub table Isotope | title: Str     | emits: Kind | rate: F64 {
  americium       | "Americium"    | :alpha      | 2.2
  strontium       | "Strontium-90" | :electron   | 1.8
  sodium          | "Sodium-22"    | :positron   | 1.8
}

pub type Tool = plate(Metal) | source(Isotope)

pub const tools: List<Tool> =
  Metal.all.map(metal => Tool.plate(metal)) + Isotope.all.map(isotope => Tool.source(isotope))

pub const half_length = 52
pub const source_radius = 4.5

// A plate has a ring at each end, this far from its middle.
pub const ring_center = half_length + 2.2
pub const ring_radius = 2.55

// Where a tool lies on the bench.
pub fn home_of(tool: Tool) -> Vec2 {
  match tool {
    :plate(metal) => vec2(112, 208 + F32(Int(metal)) * 14)
    :source(isotope) => vec2(243, 208 + F32(Int(isotope)) * 14)
  }
}

// A tool in its place. `heading` points along it.
pub data Piece { tool: Tool, at: Vec2, heading: Vec2 = vec2(1, 0) }

pub fn at_home(tool: Tool) -> Piece { Piece { tool, at: home_of(tool) } }

// A place as the piece sees it: x is along it from its middle, and y is across it.
pub fn Piece.local(self, place: Vec2) -> Vec2 {
  vec2(@heading.dot(place - @at), @heading.cross(place - @at))
}

pub fn Piece.is_in_box(self) -> Bool { gas.contains(@at) }

// How far a place is from the piece's edge, or from one of its rings. It's 0 on the piece itself.
fn Piece.distance_to(self, place: Vec2) -> F32 {
  offset = @local(place).abs()
  :plate(metal) = @tool else return max(offset.length() - source_radius, 0)
  to_ring = (offset - vec2(ring_center, 0)).length() - ring_radius
  min(distance_to_slab(offset, metal), max(to_ring, 0))
}

fn distance_to_slab(offset: Vec2, metal: Metal) -> F32 {
  (offset.abs() - vec2(half_length, metal.thickness / 2)).max(Vec2.zero()).length()
}

// A plate as it lay at some moment. `moves` counts how often it had been moved or turned, so after
// the next move it's never equal to this again, even if it's put back.
pub data Plate { metal: Metal, piece: Piece, moves: Int }

// A plate's long faces, as it lies on the bench.
pub type Face = upper | lower

pub fn Plate.holds(self, place: Vec2) -> Bool {
  offset = @piece.local(place)
  offset.x.abs() <= half_length and -@metal.thickness <= offset.y * 2 < @metal.thickness
}

// Its rings don't count.
pub fn Plate.distance_to(self, place: Vec2) -> F32 { distance_to_slab(@piece.local(place), @metal) }

// The side that a place is on, as if the plate went on forever.
pub fn Plate.side_of(self, place: Vec2) -> Face {
  if @piece.local(place).y < 0 { :upper } else { :lower }
}

// The long face that a place lies over. There's none for a place that's beyond one of the ends.
pub fn Plate.face_toward(self, place: Vec2) -> Face? {
  if @piece.local(place).x.abs() > half_length { none } else { @side_of(place) }
}

// Mist is caught this near to the middle line of a plate, which even the thinnest plate covers.
const half_core = 0.3

// How much of a short, straight move is made before this plate catches it, if it does.
pub fn Plate.catches(self, from: Vec2, to: Vec2) -> F32? {
  (start, end) = (@piece.local(from), @piece.local(to))
  side: F32 = if start.y < 0 { -1 } else { 1 }
  (gap_before, gap_after) = (start.y * side - half_core, end.y * side - half_core)
  if gap_after > 0 { return none }

  share = if gap_before > 0 { gap_before / (gap_before - gap_after) } else { 0 }
  if min(start.mix(end, share).x.abs(), end.x.abs()) > half_length { return none }
  share
}

// A piece that's held by its middle slides, and one that's held by an end turns. `side` is 1 or -1.
pub type Hold = middle(offset: Vec2) | end(side: F32)

const reach = 8

// The plates and sources as they now lie, whether or not they're in the box. Where they overlap,
// later ones are on top, and sources are on top of plates.
pub type Bench { pub readonly plates: List<Plate>, pub readonly sources: List<Piece> }

pub fn Bench.new() -> Bench {
  Bench {
    plates: Metal.all.map(metal => Plate { metal, piece: at_home(:plate(metal)), moves: 0 }),
    sources: Isotope.all.map(isotope => at_home(:source(isotope))),
  }
}

// All of them, from the bottom to the top.
pub fn Bench.pieces(self) -> List<Piece> { @plates.map(plate => plate.piece) + @sources }

pub fn Bench.plates_in_box(self) -> List<Plate> { @plates.filter(plate => plate.piece.is_in_box()) }

// The top plate that a place is inside, if there is one.
pub fn Bench.plate_at(self, place: Vec2) -> Plate? {
  @plates.last_where(plate => plate.holds(place))
}

// Whether a plate has been left alone since it lay like this.
pub fn Bench.still_has(self, plate: Plate) -> Bool { @plates.has(plate) }

// Whether a plate or a source is in front of a place.
pub fn Bench.hides(self, place: Vec2) -> Bool {
  @plates.any(plate => plate.holds(place))
    or @sources.any(source => source.local(place).length() < source_radius)
}

// What a press at this place takes hold of. Where pieces overlap, that's the one on top.
pub fn Bench.grab(self, place: Vec2) -> (Tool, Hold)? {
  piece = try @pieces().reversed().min_by(other => other.distance_to(place))
  if piece.distance_to(place) > reach { return none }

  along = piece.local(place).x
  is_by_end = piece.is_in_box() and along.abs() > half_length - reach
  (piece.tool, if is_by_end { :end(sign(along)) } else { :middle(piece.at - place) })
}

fn Piece.dragged(self, hold: Hold, to: Vec2) -> Piece {
  match hold {
    :middle(offset) => Piece { ..self, at: to + offset }
    :end(side) => Piece { ..self, heading: ((to - @at) * side).normalize() else @heading }
  }
}

pub fn Bench.drag(edit self, tool: Tool, hold: Hold, to: Vec2) {
  for edit plate in @plates {
    if plate.piece.tool != tool { continue }
    piece = plate.piece.dragged(hold, to)
    if piece != plate.piece { plate.moves += 1 }
    plate.piece = piece
  }

  for edit source in @sources {
    if source.tool == tool { source = source.dragged(hold, to) }
  }
}

// Puts whatever has been left outside the box back in its place on the bench.
pub fn Bench.tidy(edit self) {
  for edit plate in @plates { plate.piece = plate.piece.tidied() }
  for edit source in @sources { source = source.tidied() }
}

fn Piece.tidied(self) -> Piece {
  if @is_in_box() { self } else { at_home(@tool) }
}
