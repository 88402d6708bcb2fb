// Threads of trust. Each end is as bright as that fish's rating of the other.
import gpu
import graphics { Fragment, RenderPass }
import shading { Quad, Rgba, Vec2, exp, mix, rgb, saturate, sin, smoothstep }
import ../life/shoal { Shoal }
import ../rules/ids { FishId, shoal_size }
import ./spots
import ./water { Water }

// Each trust is from 0.0 to 1.0. A grudge is drawn in red dashes, and its "trust" is its depth.
pub data Thread {
  from: Vec2,
  to: Vec2,
  from_trust: F32,
  to_trust: F32,
  phase: F32,
  is_grudge: Bool = false,
}

const gold = rgb(2.6, 1.15, 0.14)

// Only a bond that both fish value has a thread.
pub fn between(group: Shoal) -> List<Thread> {
  var found = List<Thread>()
  for b in 0..shoal_size {
    for a in 0..b {
      (given, returned) = (group.society.rating(a, b), group.society.rating(b, a))
      if given <= 0 or returned <= 0 { continue }
      found.push(Thread {
        from: group.fish[a].at,
        to: group.fish[b].at,
        from_trust: F32(given) / 100,
        to_trust: F32(returned) / 100,
        phase: F32(a * 7 + b * 3),
      })
    }
  }

  found
}

// How one fish rates the others, whatever they think of it.
pub fn held_by(group: Shoal, id: FishId) -> List<Thread> {
  group.fish.filter_map(other => {
    rating = group.society.rating(id, other.id)
    if rating == 0 { return none }
    strength = F32(rating.abs()) / 100
    Thread {
      from: group.fish[id].at,
      to: other.at,
      from_trust: strength,
      to_trust: strength,
      phase: F32(other.id * 3),
      is_grudge: rating < 0,
    }
  })
}

fn Thread.length(self) -> F32 { (@to - @from).length() }

// How far it may bow to either side.
fn Thread.slack(self) -> F32 { @length() * 0.07 }

fn Thread.quad(self) -> Quad {
  half = (@to - @from) / 2
  Quad {
    center: @from + half,
    across: half,
    down: half.normalize_or_zero().perpendicular() * (@slack() + 2),
  }
}

fn Thread.color_at(self, pixel: Fragment, sea: Water) -> Rgba {
  along = pixel.uv.x
  sway = sin(sea.time * 0.5 + @phase) * 0.8 + sin(along * 7 - sea.time * 1.1 + @phase) * 0.2
  bow = 4 * along * (1 - along) * sway * @slack()
  off_line = ((pixel.uv.y * 2 - 1) * (@slack() + 2) - bow).abs()

  // A long thread thins out in the middle, or the reef would vanish under them.
  trust = mix(@from_trust, @to_trust, along)
  from_end = min(along, 1 - along) * @length()
  presence = mix(1, 0.45 + trust * 0.5, smoothstep(5, 26, from_end))
  if @is_grudge {
    dash = smoothstep(-0.2, 0.2, sin(along * @length() * 3.2))
    return spots.alarm.opaque() * (sea.coverage(off_line - 0.05 - trust * 0.12) * dash * presence)
  }

  pulse = saturate(sin(along * @length() * 0.35 - sea.time * 2.2 + @phase)).powi(12)

  core = sea.coverage(off_line - 0.07 - trust * 0.13) * (0.7 + trust * 0.3) * presence
  halo = exp(off_line * -2.2) * smoothstep(2, 1, off_line) * trust * presence * (0.16 + pulse * 0.4)
  light = gold * (core * (0.45 + trust * trust * 1.3 + pulse) + halo)

  // Shading the floor beside it keeps it visible over pale sand.
  light.with_alpha(max(core, smoothstep(0.5, 0.1, off_line) * presence * 0.45))
}

pub fn draw(edit pass: RenderPass, threads: [Thread], sea: Water) {
  pass.draw_quads(
    gpu.Buffer.of(threads),
    :premultiplied,
    thread => thread.quad(),
    (pixel, thread) => thread.color_at(pixel, sea),
  )
}
