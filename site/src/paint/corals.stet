// Branching corals around the edge of the reef. They're only scenery, and nothing like a lump.
import gpu
import graphics { RenderPass }
import math { tau }
import shading {
  Quad, Rgb, Rgba, Vec2, direction, mix, noise, rgb, saturate, smoothstep, sqrt, vec2,
}
import ../life/dice { Dice }
import ./water { Water }

const colony_count = 22
const forks = 4

const colors: List<Rgb> = [
  rgb(1.2, 0.16, 0.2),
  rgb(0.5, 0.14, 0.55),
  rgb(1.2, 0.38, 0.06),
  rgb(0.08, 0.3, 0.55),
]

// `height` runs from 0.0 at the heart of a colony to 1.0 at the far end of its last branches.
pub data Branch { from: Vec2, to: Vec2, radius: F32, color: Rgb, height: F32 }

// The lowest branches come first, so that the higher ones are drawn over them.
pub fn branches(reef_size: Vec2) -> gpu.Buffer<Branch> {
  var luck = Dice(4), found = List<Branch>()
  for k in 0..colony_count {
    way = direction((F32(k) + luck.between(0, 0.9)) / colony_count * tau)
    heart = reef_size / 2 + way / way.max_abs_component() * (reef_size / 2 + vec2(1, 1))
    length = luck.between(1.3, 2.9)
    for arm in 0..9 {
      trunk = Branch {
        from: heart,
        to: heart
          + direction(F32(arm) * 0.7 + luck.between(0, 0.5)) * (length * luck.between(0.6, 1.2)),
        radius: 0.38 + length * 0.12,
        color: colors[k % colors.size],
        height: 1 / F32(forks + 1),
      }

      grow(edit found, trunk, forks, edit luck)
    }
  }

  gpu.Buffer.of(found.sorted_by(branch => branch.height))
}

fn grow(edit found: List<Branch>, branch: Branch, forks_left: Int, edit luck: Dice) {
  found.push(branch)
  if forks_left == 0 { return }
  for side in [F32(-1), 1] {
    if luck.chance(0.22) { continue }
    span = (branch.to - branch.from).rotate(direction(side * luck.between(0.15, 0.65)))
      * luck.between(0.7, 1)
    height = branch.height + 1 / F32(forks + 1)
    twig = Branch {
      ..branch,
      from: branch.to,
      to: branch.to + span,
      radius: branch.radius * 0.86,
      height,
    }

    grow(edit found, twig, forks_left - 1, edit luck)
  }
}

// How far along the branch a place is, from 0.0 to 1.0, and how far from its middle, in radii.
fn Branch.measure(self, place: Vec2) -> (F32, Vec2) {
  along = saturate((place - @from).dot(@to - @from) / (@to - @from).length_squared())
  (along, (place - @from.mix(@to, along)) / (@radius * mix(1, 0.86, along)))
}

// It fades in at its root, so that it grows out of its parent without a seam.
fn Branch.color_at(self, place: Vec2, sea: Water) -> Rgba {
  (along, offset) = @measure(place)
  height = @height - (1 - along) / F32(forks + 1)
  light =
    0.3 + sqrt(saturate(1 - offset.length_squared())) * 0.6 - offset.dot(water.shadow_slant) * 0.25
  polyps = 0.85 + noise(place * 5) * 0.3
  color = @color * (0.2 + height) + rgb(0.5, 0.32, 0.22) * height.powi(5)
  (color * (light * polyps)).with_alpha(
    sea.coverage((offset.length() - 1) * @radius) * smoothstep(0, 0.2, along)
  )
}

pub fn draw(edit pass: RenderPass, all: gpu.Buffer<Branch>, sea: Water) {
  offset = water.shadow_slant * 1.6
  pass.draw_quads(
    all,
    :multiply,
    branch => Quad.stroke(branch.from + offset, branch.to + offset, branch.radius * 2.5),
    (pixel, branch) => water.shadow(
      smoothstep(2.1, 0, branch.measure(pixel.position_2d() - offset).1.length()) * 0.4
    ),
  )
  pass.draw_quads(
    all,
    :alpha,
    branch => Quad.stroke(branch.from, branch.to, branch.radius + 0.3),
    (pixel, branch) => branch.color_at(pixel.position_2d(), sea),
  )
}
