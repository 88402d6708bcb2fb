// The knobbly hide of a lump. A frogfish wears the same one as a sponge, which is its whole trick.
import shading {
  Rgb, Rgba, Vec2, Vec3, direction, exp, ln, noise, random, rgb, saturate, smoothstep, sqrt, vec2,
  vec3,
}
import ../life/sponge { Hue }
import ./water { Water }

pub const lobe_count = 7

const toward_sun = vec3(-0.36, -0.56, 0.75)

// Each lobe is a center and a radius, measured from `at`. The lower `sharpness` is, the more they
// melt together.
pub data Hide { at: Vec2, lobes: [Vec3; lobe_count], color: Rgb, sharpness: F32 = 4 }

pub table color_of(hue: Hue) -> Rgb {
  :orange => rgb(1.5, 0.36, 0.03)
  :violet => rgb(0.62, 0.17, 0.85)
  :yellow => rgb(1.5, 0.85, 0.05)
  :rose   => rgb(1.5, 0.3, 0.42)
  :red    => rgb(1.2, 0.09, 0.05)
}

// One large lobe, with the others in a rough ring around it.
pub fn cluster(shape: Int, radius: F32) -> [Vec3; lobe_count] {
  var lobes = [Vec3.of(direction(F32(shape)) * 0.15, 0.55) * radius; lobe_count]
  for k in 1..lobe_count {
    seed = shape * 32 + k * 3
    angle = F32(k) * 1.047 + random(seed) * 0.6 + F32(shape)
    center = direction(angle) * (0.5 + random(seed + 1) * 0.28)
    lobes[k] = Vec3.of(center, 0.24 + random(seed + 2).powi(2) * 0.26) * radius
  }

  lobes
}

// `slope` runs from nothing at the top of a lobe to 1.0 at its rim, and points downhill.
data Relief { outside: F32, slope: Vec2 }

fn Hide.relief_at(self, place: Vec2) -> Relief {
  var total: F32 = 1e-20, slope = Vec2.zero()
  for k in 0..lobe_count {
    offset = place - @at - @lobes[k].xy()
    weight = exp((@lobes[k].z - offset.length()) * @sharpness)
    total += weight
    slope += offset * (weight / max(@lobes[k].z, 0.01))
  }

  Relief { outside: -ln(total) / @sharpness, slope: slope / total }
}

pub fn Hide.outside(self, place: Vec2) -> F32 { @relief_at(place).outside }

// `openings` is 1.0 for holes in most of the lobes, and 0.0 for none.
pub fn Hide.color_at(self, place: Vec2, water: Water, openings: F32) -> Rgba {
  local = place - @at
  relief = @relief_at(place)
  warts = noise(local * 2.6 + vec2(40, 40))
  outside = relief.outside + (warts - 0.5) * 0.22

  normal = Vec3.of(relief.slope, sqrt(saturate(1 - relief.slope.length_squared())))
  crease = 0.3 + 0.7 * smoothstep(0.1, -0.9, outside)
  pores = 1 - 0.4 * smoothstep(0.62, 0.85, noise(local * 5.5 + vec2(90, 90)))
  skin = @color
    * ((0.25 + saturate(normal.dot(toward_sun)) * 0.8) * crease * pores * (0.85 + warts * 0.3))
  @with_openings(skin, local, openings).with_alpha(water.coverage(outside))
}

// Each opening has a pale lip, and sunlight on the far wall inside it.
fn Hide.with_openings(self, skin: Rgb, local: Vec2, openings: F32) -> Rgb {
  var color = skin
  for k in 0..lobe_count {
    if k % 3 == 2 { continue }
    offset = (local - @lobes[k].xy() * 1.08) / max(@lobes[k].z, 0.01)
    lip = smoothstep(0.6, 0.42, offset.length()) * openings
    hole = smoothstep(0.42, 0.32, offset.length()) * openings
    wall = @color * (0.025 + saturate(offset.x + offset.y * 1.4).powi(2) * 0.8)
    color = color.mix(@color * 0.95 + rgb(0.3, 0.22, 0.16), lip * 0.7).mix(wall, hole)
  }

  color
}
