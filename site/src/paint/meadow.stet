// The sand, and the weed that stands on it wherever it hasn't been grazed.
import gpu
import graphics { Fragment, Grid }
import shading {
  Quad, Rgb, Rgba, Vec2, direction, floor, fract, mix, noise, random, rgb, sin, smoothstep, step,
  vec2,
}
import ../life/turf { Turf }
import ./water { Water }

// The weed goes on this far past the reef's edge.
const overhang: F32 = 14
const blade_count = 30_000

// The turf's heights, where shaders can read them.
pub type Meadow { heights: Grid<F32>, size: Vec2 }

pub fn Meadow.new(from: Turf) -> Meadow {
  var heights = Grid.filled(from.columns, from.rows, F32(0))
  heights.cells = gpu.Buffer.of(from.heights)
  Meadow { heights, size: vec2(F32(from.columns), F32(from.rows)) * turf.cell_size }
}

fn Meadow.height_at(self, at: Vec2) -> F32 { @heights.sample(at / @size, mix) }

// Weed comes back as specks of stubble, which join up into a mat.
pub fn Meadow.floor_color(self, at: Vec2) -> Rgb {
  specks = noise(at.rotate(vec2(2.6, 1.9))) * 0.6 + noise(at * 1.1) * 0.4
  height = @height_at(at)
  damp_sand =
    with_starfish(sand_color(at), at).mix(rgb(0.36, 0.4, 0.17), smoothstep(0.2, 0.7, height) * 0.7)
  stubble = rgb(0.09, 0.24, 0.05).mix(weed_color(at) * 0.55, smoothstep(0.45, 0.85, height))
  damp_sand.mix(stubble, smoothstep(0.5, 0.62, height + (specks - 0.5) * 0.75))
}

fn sand_color(at: Vec2) -> Rgb {
  ripple = sin(at.x * 2.3 + at.y * 1.2 + noise(at * 0.22) * 9)
  grain = noise(at * 7) - 0.5
  rgb(0.8, 0.56, 0.32) * (0.88 + ripple * 0.09 + grain * 0.2)
}

// Starfish and shells lie all over the floor, and only show once the weed above them is eaten.
fn with_starfish(sand: Rgb, at: Vec2) -> Rgb {
  cell = (at / 7).map(floor)
  luck = water.scatter(cell)
  offset = at - (cell + luck * 0.6 + vec2(0.2, 0.2)) * 7
  kind = fract(luck.x * 13)
  angle = offset.y.atan2(offset.x + 0.0001) + luck.y * 20
  arms = 0.36 + 0.75 * (1 - sin(angle * 2.5).abs()).powi(2)
  (radius, color) = if kind < 0.16 {
    (arms, rgb(0.9, 0.13, 0.05).mix(rgb(0.1, 0.2, 0.75), step(0.1, kind)))
  } else {
    (
      0.12 + kind * 0.25 + sin(angle * 2) * 0.05,
      rgb(1.1, 0.85, 0.7).mix(rgb(0.4, 0.3, 0.24), luck.y),
    )
  }

  shadow = smoothstep(radius + 0.25, radius - 0.2, (offset - water.shadow_slant * 0.15).length())
  (sand * (1 - shadow * 0.45)).mix(
    color * (1.15 - offset.length() * 0.4),
    smoothstep(0.06, -0.06, offset.length() - radius),
  )
}

// The meadow is a patchwork of blue-green and olive.
fn weed_color(at: Vec2) -> Rgb {
  olive = noise(at.rotate(vec2(0.03, 0.025))) * 0.7 + noise(at * 0.13) * 0.3
  rgb(0.008, 0.095, 0.09).mix(rgb(0.04, 0.135, 0.05), smoothstep(0.25, 0.85, olive))
}

// `lean` is where its tip would be in still water, from its root.
pub data Blade { root: Vec2, lean: Vec2, color: Rgb }

// Later blades are drawn on top, so they catch more light.
pub fn blades(reef_size: Vec2) -> gpu.Buffer<Blade> {
  margin = vec2(overhang, overhang)
  gpu.Buffer.of(List.filled_by(blade_count, k => {
    root = vec2(random(k * 4), random(k * 4 + 1)) * (reef_size + margin * 2) - margin
    lean = direction(random(k * 4 + 2) * 6.283) * (0.3 + random(k * 4 + 3) * 0.9)
    Blade { root, lean, color: weed_color(root) * (0.45 + F32(k) / blade_count * 0.85) }
  }))
}

pub fn Blade.quad(self, meadow: Meadow, water: Water) -> Quad {
  growth = smoothstep(0.35, 1, meadow.height_at(@root))
  half = (@lean + water.surge(@root) * 2.1) * (growth * 0.6)
  down = half.normalize_or_zero().perpendicular() * (0.42 * min(growth * 3, 1))
  Quad { center: @root + half, across: half, down }
}

pub fn Blade.color_at(self, pixel: Fragment, water: Water) -> Rgba {
  along = pixel.uv.x
  bow = (along - 0.5).powi(2) * @lean.x - @lean.x * 0.12
  off_center = (pixel.uv.y - 0.5 - bow).abs() * 0.84
  half_width = 0.19 * (1 - along.powi(4))
  color = @color.mix(@color * 1.5 + rgb(0.012, 0.025, 0), along)
  color.with_alpha(water.coverage(off_center - half_width) * smoothstep(0, 0.35, along))
}
