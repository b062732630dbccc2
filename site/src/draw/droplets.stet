// Each droplet is drawn twice: as a sharp glint, and as a soft puff that merges with its neighbors.
import gpu
import graphics { RenderPass }
import shading { Quad, Rgb, fract, sin, smoothstep }
import ../droplet { Droplet }
import ../kinds { Kind }
import ../portraits { color_of }
import ./paint { Look, bit_of, bump, lamplight }

pub fn draw_glints(edit pass: RenderPass, droplets: gpu.Buffer<Droplet>, look: Look) {
  pass.draw_quads(
    droplets,
    :add,
    drop => Quad.square(drop.place(look.now), glint_radius(drop, look)),
    (pixel, drop) => {
      // A glint that had to be widened to cover a pixel is dimmed to match.
      dilution = (true_radius(drop) / glint_radius(drop, look)).powi(2)
      twinkle = 1 + 0.3 * sin(look.time() * 5 + quirk(drop) * 90)
      shape = bump((pixel.uv - 0.5).length(), 0.24)
      light_of(drop, look).with_alpha(shape * dilution * twinkle * 0.75)
    },
  )
}

pub fn draw_puffs(edit pass: RenderPass, droplets: gpu.Buffer<Droplet>, look: Look) {
  pass.draw_quads(
    droplets,
    :add,
    drop => Quad.square(drop.place(look.now), puff_radius(drop, look)),
    (pixel, drop) => {
      shape = smoothstep(0.5, 0, (pixel.uv - 0.5).length()).powi(2)
      light_of(drop, look).with_alpha(shape * 0.05 / (1 + drop.seconds_old(look.now) * 0.6))
    },
  )
}

// A number from 0 to 1 that differs from one droplet to the next.
fn quirk(drop: Droplet) -> F32 {
  fract(F32(drop.origin.x % 97) * 0.618 + F32(drop.origin.y % 89) * 0.414)
}

fn true_radius(drop: Droplet) -> F32 { 0.4 + quirk(drop).powi(3) * 0.4 }

fn glint_radius(drop: Droplet, look: Look) -> F32 { max(true_radius(drop), look.pixel * 1.4) }

fn puff_radius(drop: Droplet, look: Look) -> F32 {
  drop.seconds_old(look.now) * 0.7 + (if drop.cause == :chill { 4 } else { 1.8 })
}

// A trail begins with a flash. Other mist is dim and comes on slowly, so that trails stand out.
fn light_of(drop: Droplet, look: Look) -> Rgb {
  (seconds, lamp) = (drop.seconds_old(look.now), lamplight(drop.origin.place()))
  light = match drop.cause {
    :dust | :chill => lamp * (smoothstep(0, 0.4, seconds) * 0.25)
    :particle(kind) => tinted(lamp, kind, look) * (1.5 + bump(seconds, 0.2) * 2)
  }

  light * drop.brightness(look.now)
}

// A kind that has been named shows its color, except in a frozen frame, where that would give the
// answer away.
fn tinted(lamp: Rgb, kind: Kind, look: Look) -> Rgb {
  if (look.named & bit_of(kind)) == 0 { return lamp }
  (color_of(kind) * 1.3).mix(lamp, look.stillness)
}
