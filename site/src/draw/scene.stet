// Puts one frame together.
import browser
import gpu
import graphics { Frame, RenderPass, Texture }
import shading {
  Camera2d, Quad, Vec2, black, direction, gray, noise, smoothstep, sqrt, transparent, vec2,
}
import ../alcohol { Alcohol, exhausted, saturated }
import ../chamber { Chamber }
import ../dial
import ../gas
import ../kinds { Kind }
import ../stage
import ./box
import ./droplets { draw_glints, draw_puffs }
import ./magnet
import ./marks { Mark, draw_marks }
import ./paint { Look, bit_of, expose }
import ./tools { draw_tools }

const gas_size = vec2(gas.width, gas.height)

// `glints` covers the whole picture, and the others just the gas.
data Layers { vapor: Texture, puffs: Texture, glow: Texture, glints: Texture }

pub fn draw(
  canvas: HTMLCanvasElement,
  chamber: Chamber,
  stillness: F32,
  named: [Kind],
  marks: [Mark],
) {
  var frame = Frame.new(canvas)
  camera = stage.camera(vec2(F32(frame.width), F32(frame.height)))
  look = Look {
    now: chamber.mist.now,
    pixel: camera.size.y / F32(frame.height),
    stillness,
    named: u32(named.sum(bit_of)),
  }

  field = F32(chamber.field) / 100
  layers = render_layers(edit frame, chamber.mist.alcohol, camera, look)

  frame.render_to_screen(black, (edit pass) => {
    pass.camera = camera
    draw_box(edit pass, layers, F32(chamber.mist.alcohol.pool), field, look)
    draw_knob(edit pass, field, look)
    draw_tools(edit pass, chamber.bench, look)
    draw_marks(edit pass, marks, look)
  })
}

fn render_layers(edit frame: Frame, alcohol: Alcohol, camera: Camera2d, look: Look) -> Layers {
  drops = gpu.Buffer.of(alcohol.droplets)
  puffs = frame.render_to_texture(450, 270, transparent, (edit pass) => {
    pass.camera = Camera2d { top_left: Vec2.zero(), size: gas_size }
    draw_puffs(edit pass, drops, look)
  })

  glints = frame.render_to_texture(frame.width, frame.height, transparent, (edit pass) => {
    pass.camera = camera
    draw_glints(edit pass, drops, look)
  })

  glow = render_glow(edit frame, puffs)
  Layers { vapor: render_vapor(edit frame, alcohol), puffs, glow, glints }
}

fn draw_box(edit pass: RenderPass, layers: Layers, pool: F32, field: F32, look: Look) {
  Layers { vapor, puffs, glow, glints } = layers
  pass.fill(pixel => {
    at = pixel.position_2d()
    if box.window(at) > 0 { return expose(box.outside(at, look)) }

    soft = (puffs.sample(at / gas_size) + glow.sample(at / gas_size)).rgb()
    mist = soft * smoothstep(gas.height + 1, gas.height - 1, at.y) + glints.sample(pixel.uv).rgb()
    haze = box.haze(at, vapor.sample(billowed(at, look) / gas_size).r, look)
    air = magnet.behind_gas(at, field, look) + haze + mist

    depth = at.y - box.waterline(at.x, pool, look)
    reflection = glow.sample(vec2(at.x, gas.height - depth * 6) / gas_size).rgb()
    inside = air.mix(box.liquid(at, max(depth, 0), reflection, look), look.cover(-depth))
    expose(inside.mix(box.photograph(at, inside, look), look.stillness))
  })
}

fn draw_knob(edit pass: RenderPass, field: F32, look: Look) {
  pass.draw_quads(
    gpu.Buffer.of([field]),
    :alpha,
    _ => Quad.square(dial.center, dial.radius + 7),
    (pixel, setting) => magnet.knob(pixel.position_2d(), setting, look),
  )
}

// One pixel for each patch, from 0 where it's exhausted to 1 where it's saturated.
fn render_vapor(edit frame: Frame, alcohol: Alcohol) -> Texture {
  richness =
    gpu.Buffer.of(alcohol.vapor.map(amount => F32(amount - exhausted) / (saturated - exhausted)))
  frame.render_to_texture(gas.columns, gas.rows, transparent, (edit pass) => {
    pass.fill(pixel => gray(richness.items()[pixel.row() * gas.columns + pixel.column()]))
  })
}

// Nudges a place about, which hides the patches' square edges.
fn billowed(at: Vec2, look: Look) -> Vec2 {
  seed = at * 0.13 - vec2(0, look.time() * 0.25)
  at + (vec2(noise(seed), noise(seed + 31)) - 0.5) * 4
}

const glow_samples = 32

// Turning by this much each time spreads samples evenly around a point.
const golden_angle = 2.39996

// The light that the mist scatters into the vapor around it.
fn render_glow(edit frame: Frame, puffs: Texture) -> Texture {
  frame.render_to_texture(200, 120, transparent, (edit pass) => pass.fill(pixel => {
    var sum = black
    for k in 0..glow_samples {
      reach = sqrt((F32(k) + 0.5) / glow_samples)
      offset = direction(F32(k) * golden_angle) * (reach * 7)
      sum += puffs.sample(pixel.uv + offset / gas_size).rgb() * (1 - reach)
    }

    sum * 1.6 / glow_samples
  }))
}
