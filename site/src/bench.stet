// The things that the visitor can carry from the bench into the box.
import shading { Vec2, vec2 }
import ./gas

// A millimeter of a plate slows a particle as much as `density` millimeters of gas.
pub table Tool | title: Str | note: Str              | thickness: F32 | density: F32 {
  aluminum     | "Aluminum" | "stops alphas"         | 1.5            | 40
  copper       | "Copper"   | "stops protons too"    | 3              | 50
  lead         | "Lead"     | "stops most electrons" | 6              | 75
}

pub const half_length = 52

// Where it lies on the bench.
pub table home_of(tool: Tool) -> Vec2 {
  :aluminum => vec2(112, 209)
  :copper   => vec2(112, 222)
  :lead     => vec2(112, 236)
}

// A tool in its place. `heading` points along it.
pub data Piece { tool: Tool, at: Vec2, heading: Vec2 = vec2(1, 0) }

pub fn at_home(tool: Tool) -> Piece { Piece { tool, at: home_of(tool) } }

// A place as the piece sees it: x is along it from its middle, and y is across it.
pub fn Piece.local(self, place: Vec2) -> Vec2 {
  vec2(@heading.dot(place - @at), @heading.cross(place - @at))
}

fn Piece.holds(self, place: Vec2) -> Bool {
  offset = @local(place)
  offset.x.abs() <= half_length and -@tool.thickness <= offset.y * 2 < @tool.thickness
}

fn Piece.distance_to(self, place: Vec2) -> F32 {
  offset = @local(place)
  vec2(max(offset.x.abs() - half_length, 0), offset.y).length()
}

// A piece that's held by its middle slides, and one that's held by an end turns. `side` is 1 or -1.
pub type Hold = middle(offset: Vec2) | end(side: F32)

const reach = 8

pub type Bench { pub readonly pieces: List<Piece> } where pieces.size == Tool.all.size

pub fn Bench.new() -> Bench { Bench { pieces: Tool.all.map(at_home) } }

// The plate that a place is inside, if there is one.
pub fn Bench.metal_at(self, place: Vec2) -> Tool? {
  @pieces.last_where(piece => piece.holds(place))?.tool
}

// What a press at this place takes hold of.
pub fn Bench.grab(self, place: Vec2) -> (Tool, Hold)? {
  piece = try @pieces.min_by(other => other.distance_to(place))
  if piece.distance_to(place) > reach { return none }

  along = piece.local(place).x
  is_by_end = gas.contains(piece.at) and along.abs() > half_length - reach
  (piece.tool, if is_by_end { :end(shading.sign(along)) } else { :middle(piece.at - place) })
}

pub fn Bench.drag(edit self, tool: Tool, hold: Hold, to: Vec2) {
  edit piece = @pieces[Int(tool)]
  match hold {
    :middle(offset) => piece.at = to + offset
    :end(side) => piece.heading = ((to - piece.at) * side).normalize() else piece.heading
  }
}

// A piece that's let go outside the box goes back to the bench.
pub fn Bench.let_go(edit self, tool: Tool) {
  if not @is_in_box(tool) { @pieces[Int(tool)] = at_home(tool) }
}

pub fn Bench.is_in_box(self, tool: Tool) -> Bool { gas.contains(@pieces[Int(tool)].at) }
