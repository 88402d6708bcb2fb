// Sponges, and their shadows.
import gpu
import graphics { RenderPass }
import shading { Quad, cos, exp, smoothstep }
import ../life/sponge { Sponge }
import ./hide { Hide }
import ./water { Water }

const reach: F32 = 9

// A new sponge springs up, and wobbles before it settles.
fn hide_of(sponge: Sponge, time: F32) -> Hide {
  age = time - sponge.planted_at + 0.1
  radius = sponge.radius * (1 - exp(age * -5) * cos(age * 11))
  Hide {
    at: sponge.at,
    lobes: hide.cluster(sponge.shape, radius),
    color: hide.color_of(sponge.hue),
  }
}

pub fn draw(edit pass: RenderPass, sponges: [Sponge], sea: Water) {
  hides = gpu.Buffer.of(sponges.map(sponge => hide_of(sponge, sea.time)))
  draw_shadows(edit pass, hides)
  pass.draw_quads(
    hides,
    :alpha,
    lump => Quad.square(lump.at, reach),
    (pixel, lump) => lump.color_at(pixel.position_2d(), sea, 1),
  )
}

pub fn draw_shadows(edit pass: RenderPass, hides: gpu.Buffer<Hide>) {
  offset = water.shadow_slant * 1.5
  pass.draw_quads(
    hides,
    :multiply,
    lump => Quad.square(lump.at + offset, reach),
    (pixel, lump) => water.shadow(
      smoothstep(1.3, -0.6, lump.outside(pixel.position_2d() - offset))
    ),
  )
}
