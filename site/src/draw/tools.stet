// The plates and sources, and the slots that they leave in the bench.
import gpu
import graphics { RenderPass }
import shading { Quad, Rgb, Rgba, Vec2, abs, black, exp, noise, rgb, sin, vec2 }
import ../bench {
  Bench, Isotope, Metal, Piece, at_home, half_length, ring_center, ring_radius, source_radius,
  tools,
}
import ./paint { Look, bump, rounded_box }

table color_of(metal: Metal) -> Rgb {
  :aluminum => rgb(0.6, 0.65, 0.72)
  :copper   => rgb(0.62, 0.2, 0.07)
  :lead     => rgb(0.12, 0.135, 0.18)
}

table paint_of(isotope: Isotope) -> Rgb {
  :americium => rgb(0.9, 0.55, 0.06)
  :strontium => rgb(0.1, 0.55, 0.9)
  :sodium    => rgb(0.9, 0.2, 0.45)
}

pub fn draw_tools(edit pass: RenderPass, bench: Bench, look: Look) {
  pass.draw_quads(
    gpu.Buffer.of(tools.map(at_home)),
    :alpha,
    quad_of,
    (pixel, piece) => black.with_alpha(look.cover(outline(piece, pixel.position_2d()) - 0.9) * 0.8),
  )
  pass.draw_quads(
    gpu.Buffer.of(bench.pieces()),
    :alpha,
    quad_of,
    (pixel, piece) => shade(piece, pixel.position_2d(), look),
  )
}

fn quad_of(piece: Piece) -> Quad {
  Quad {
    center: piece.at,
    across: piece.heading * (half_length + 14),
    down: piece.heading.perpendicular() * 14,
  }
}

fn shade(piece: Piece, at: Vec2, look: Look) -> Rgba {
  edge = outline(piece, at)
  cover = look.cover(edge)
  shadow = exp(-max(edge, 0) / 1.5) * 0.5
  color = match piece.tool {
    :plate(metal) => plate(piece, metal, at, look)
    :source(isotope) => source(isotope, at - piece.at, look)
  }

  (color * cover).with_alpha(max(cover, shadow))
}

fn outline(piece: Piece, at: Vec2) -> F32 {
  :plate(metal) = piece.tool else return (at - piece.at).length() - source_radius
  slab = rounded_box(piece.local(at), vec2(half_length, metal.thickness / 2), 0.4)
  min(slab, handle(piece, at))
}

// The distance to the ring at either end.
fn handle(piece: Piece, at: Vec2) -> F32 {
  wire: F32 = 0.55
  abs((piece.local(at).abs() - vec2(ring_center, 0)).length() - ring_radius + wire) - wire
}

fn plate(piece: Piece, metal: Metal, at: Vec2, look: Look) -> Rgb {
  offset = piece.local(at)
  across = offset.y / metal.thickness
  brushed = noise(offset * vec2(0.12, 4)) * 0.25
  gleam = bump(offset.x + (piece.at.x - 130) * 0.3, 20) * 0.5 + bump(across + 0.42, 0.12) * 0.7
  slab = color_of(metal) * max(0.5 - across * 0.5 + brushed + gleam, 0)
  slab.mix(rgb(0.45, 0.31, 0.12), look.cover(handle(piece, at) - 0.2))
}

// A steel button that's painted with the trefoil.
fn source(isotope: Isotope, offset: Vec2, look: Look) -> Rgb {
  reach = offset.length()
  blades = max(sin(offset.y.atan2(offset.x) * 3) * reach / 3, abs(reach - 2.05) - 1)
  face = paint_of(isotope).mix(rgb(0.01, 0.01, 0.01), look.cover(min(blades, reach - 0.6)))
  rim = rgb(0.2, 0.22, 0.26) * max(1 - offset.y * 0.17, 0)
  rim.mix(face, look.cover(reach - 3.6))
}
