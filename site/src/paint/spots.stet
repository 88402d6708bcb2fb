// Dots and rings of light, from which all the marks and ripples are made.
import gpu
import graphics { Fragment, RenderPass }
import shading { Quad, Rgb, Rgba, Vec2, exp, rgb, smoothstep }
import ../rules/inspection { Verdict }
import ./water { Water }

pub const mint = rgb(0.04, 1.5, 0.6)
pub const alarm = rgb(3, 0.14, 0.1)
pub const crust = rgb(3, 0.95, 0.12)
pub const pearl = rgb(1.5, 1.7, 1.8)

pub table color_of(verdict: Verdict) -> Rgb {
  :harmless  => mint
  :dangerous => alarm
}

// A line that's `thickness` to either side of a circle. With no `radius`, it's a dot.
pub data Spot {
  at: Vec2,
  color: Rgb,
  thickness: F32,
  radius: F32 = 0,
  opacity: F32 = 1,
  glow: F32 = 0,
}

const glow_reach: F32 = 1.8

// A dark edge keeps it legible on pale sand.
fn Spot.color_at(self, pixel: Fragment, sea: Water) -> Rgba {
  outside = ((pixel.position_2d() - @at).length() - @radius).abs() - @thickness
  core = sea.coverage(outside)
  halo = exp(max(outside, 0) * -2) * smoothstep(glow_reach, 0, outside) * @glow
  edge = smoothstep(0.3, 0, outside) * 0.55
  (@color * (core + halo)).with_alpha(max(core, edge)) * @opacity
}

pub fn draw(edit pass: RenderPass, marks: [Spot], sea: Water) {
  pass.draw_quads(
    gpu.Buffer.of(marks),
    :premultiplied,
    spot => Quad.square(spot.at, spot.radius + spot.thickness + glow_reach),
    (pixel, spot) => spot.color_at(pixel, sea),
  )
}
