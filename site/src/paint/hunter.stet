// A frogfish. Tucked up, it's a cluster of lobes like any sponge. As it gets to its feet, those
// melt into a body, and its fins, tail and eyes come out.
import gpu
import graphics { RenderPass }
import shading {
  Quad, Rgb, Rgba, Vec2, Vec3, cos, direction, mix, rgb, saturate, sin, smoothstep, vec2, vec3,
}
import ../life/frogfish { Frogfish }
import ../life/round { Tell }
import ../life/wild
import ./hide { Hide, lobe_count }
import ./sponges
import ./water { Water }

// The lobes when it's walking along the x axis: a head, two cheeks, two flanks and a tapering tail.
const walking_lobes: [Vec3; lobe_count] = [
  vec3(1.0, 0, 2.5),
  vec3(2.1, 0.8, 1.3),
  vec3(-0.7, 0.9, 1.6),
  vec3(-2.4, 0, 1.45),
  vec3(-4.1, 0, 0.8),
  vec3(-0.7, -0.9, 1.6),
  vec3(2.1, -0.8, 1.3),
]

// `showing` goes from 0.0 in full disguise to 1.0 on its feet, and `gape` to 1.0 in a strike.
// The shapes below are those of the viewer's own, and are scaled by `size`.
data Figure {
  body: Hide,
  forward: Vec2,
  size: F32,
  stride: F32,
  showing: F32,
  gape: F32,
  lure: F32,
}

fn Figure.new(hunter: Frogfish, reef_size: Vec2) -> Figure {
  // A wide window shows past the reef's edge, where one that's leaving dwindles into the deep.
  beyond = (hunter.at - hunter.at.max(Vec2.zero()).min(reef_size)).length()
  size = hunter.radius / frogfish.radius * (1 - smoothstep(3, wild.offing, beyond) * 0.95)

  showing = max(hunter.sprawl, (1 - hunter.blended_in()).powi(2) * 0.85)
  forward = direction(hunter.heading + sin(hunter.stride) * 0.13 * hunter.sprawl)
  gape = smoothstep(0, 0.06, hunter.since_strike) * smoothstep(0.75, 0.25, hunter.since_strike)
  swell = 1 + gape * 0.3 + saturate(hunter.digesting / 30) * 0.12
  var lobes = hide.cluster(hunter.shape, frogfish.radius)
  for k, walking in walking_lobes {
    lobe = lobes[k].mix(walking, showing) * (swell * size)
    lobes[k] = Vec3.of(lobe.xy().rotate(forward), lobe.z)
  }

  color = hide.color_of(hunter.old_hue).mix(hide.color_of(hunter.hue), hunter.hue_change())
  body = Hide {
    at: hunter.at + forward * (gape * 2.6),
    lobes,
    color,
    sharpness: mix(4, 1.7, showing),
  }

  Figure { body, forward, size, stride: hunter.stride, showing, gape, lure: hunter.lure }
}

fn Figure.local(self, place: Vec2) -> Vec2 {
  (place - @body.at).rotate(vec2(@forward.x, -@forward.y)) / @size
}

fn Figure.color_at(self, place: Vec2, sea: Water) -> Rgba {
  local = @local(place)
  side: F32 = if local.y < 0 { -1 } else { 1 }
  mirrored = vec2(local.x, local.y.abs())
  skin = @body.color_at(place, sea, 1 - @showing)
  limbs = over(@foot(mirrored, side, sea), @tail(local, sea))
  face = over(@fishing_rod(local, sea), over(@eye(mirrored, sea), @mouth(local, sea)))
  over(face, over(premultiplied(skin), limbs))
}

fn premultiplied(color: Rgba) -> Rgba { (color.rgb() * color.a).with_alpha(color.a) }

fn over(top: Rgba, bottom: Rgba) -> Rgba { top + bottom * (1 - top.a) }

// An arm with an elbow, and a webbed fan of toes. The two sides step in turn.
fn Figure.foot(self, place: Vec2, side: F32, sea: Water) -> Rgba {
  swing = sin(@stride) * side
  shoulder = vec2(-0.4, 1.6)
  elbow = shoulder + vec2(-1.2 + swing * 0.8, 1.9) * @showing
  wrist = elbow + vec2(0.9 + swing * 0.9, 0.8) * @showing
  arm = min(
    distance_to_line(place, shoulder, elbow) - 0.7,
    distance_to_line(place, elbow, wrist) - 0.52,
  )
  sleeve = @body.color * (0.3 + smoothstep(0, -0.55, arm) * 0.5)
  toes = @fan(place - wrist, direction(0.8 - swing * 0.45), 1.9, sea)
  over(premultiplied(sleeve.with_alpha(sea.coverage(arm) * saturate(@showing * 5))), toes)
}

fn Figure.tail(self, place: Vec2, sea: Water) -> Rgba {
  root = vec2(mix(-2.5, -4.3, @showing), 0)
  @fan(place - root, direction(3.14 + cos(@stride) * 0.35), 3, sea)
}

// A fin whose rays spread out from the origin, and stick out past the web between them.
fn Figure.fan(self, place: Vec2, way: Vec2, full_length: F32, sea: Water) -> Rgba {
  angle = way.cross(place).atan2(way.dot(place) + 0.0001)
  ray = cos(angle * 15) * 0.5 + 0.5
  length = full_length * @showing * (0.85 + ray * 0.15)
  outside = max(place.length() - length, (angle.abs() - 0.95) * place.length())
  color =
    @body.color * (0.35 + ray * 0.5) + rgb(0.5, 0.4, 0.3) * (place.length() / full_length).powi(3)
  premultiplied(color.with_alpha(sea.coverage(outside)))
}

// In disguise, its eyes narrow to specks that might be pores.
fn Figure.eye(self, place: Vec2, sea: Water) -> Rgba {
  size = mix(0.3, 0.66, @showing)
  offset = place - vec2(2.2 - @gape * 1.2, 1.45 + @gape * 0.9)
  pupil = sea.coverage((offset - vec2(0.22, 0.05) * size).length() - size * 0.52)
  iris: Rgb =
    rgb(2.2, 1.9, 1.0).mix(@body.color * 0.25, smoothstep(0.75, 1, offset.length() / size))
  premultiplied(iris.mix(rgb(0, 0, 0.01), pupil).with_alpha(sea.coverage(offset.length() - size)))
}

// Its mouth points upward, so from above it's a long frown that opens into a pit.
fn Figure.mouth(self, place: Vec2, sea: Water) -> Rgba {
  ahead = place.x - 3.2 - @gape * 0.3 + place.y * place.y * 0.13 * (1 - @gape)
  half_size = vec2(0.11 + @gape * 1.9, 1.6 + @gape * 0.9)
  outside = ((vec2(ahead, place.y) / half_size).length() - 1) * half_size.x
  lips = @body.color * 0.8 + rgb(0.2, 0.06, 0.06)
  color = lips.mix(rgb(0.03, 0, 0.005), sea.coverage(outside))
  premultiplied(
    color.with_alpha(sea.coverage(outside - 0.1 - @gape * 0.3) * smoothstep(0.1, 0.4, @showing))
  )
}

// A spine on its forehead, with a scrap of flesh at the tip that wriggles like a worm.
fn Figure.fishing_rod(self, place: Vec2, sea: Water) -> Rgba {
  root = vec2(2.6, 0)
  tip = root + direction(sin(sea.time * 3.1) * 0.22) * (4.3 * @lure)
  rod = sea.coverage(distance_to_line(place, root, tip) - 0.07)
  along = place - tip
  worm = distance_to_line(
    vec2(along.x - sin(along.y * 3.5 + sea.time * 11) * 0.24, along.y),
    vec2(0, -0.8),
    vec2(0, 0.8),
  )
  glow = rgb(1.2, 0.2, 0.5) * smoothstep(2, 0, along.length()).powi(2)
  drawn = over(
    premultiplied(rgb(3, 0.2, 0.7).with_alpha(sea.coverage(worm - 0.22))),
    premultiplied(rgb(0.1, 0.04, 0.04).with_alpha(rod)),
  )
  (drawn + glow.with_alpha(0)) * saturate(@lure * 3)
}

fn distance_to_line(place: Vec2, start: Vec2, end: Vec2) -> F32 {
  along = saturate((place - start).dot(end - start) / ((end - start).length_squared() + 0.0001))
  (place - start.mix(end, along)).length()
}

pub fn draw(edit pass: RenderPass, hunters: [Frogfish], sea: Water) {
  figures = hunters.map(hunter => Figure(hunter, sea.reef_size))
  sponges.draw_shadows(edit pass, gpu.Buffer.of(figures.map(figure => figure.body)))
  pass.draw_quads(
    gpu.Buffer.of(figures),
    :premultiplied,
    one => Quad.square(one.body.at, 10 * one.size),
    (pixel, one) => one.color_at(pixel.position_2d(), sea),
  )
}

// ## Tells

// `peek` is 1.0 while its eyes are open, and otherwise 0.0.
data Giveaway { figure: Figure, peek: F32 }

// The largest lump's eyes are well within this distance of its middle.
pub const eye_reach: F32 = 5

// These eyes are far larger and whiter than a sponge's openings, so that they show on a phone.
fn staring_eye(place: Vec2, sea: Water) -> Rgba {
  offset = place - vec2(1.1, 1.6)
  pupil = sea.coverage((offset - vec2(0.3, 0)).length() - 0.62)
  white = sea.coverage(offset.length() - 1.35) * (1 - pupil)
  premultiplied((rgb(4, 3.4, 3.2) * white).with_alpha(sea.coverage(offset.length() - 1.65)))
}

fn Giveaway.color_at(self, place: Vec2, sea: Water) -> Rgba {
  local = @figure.local(place)
  over(@figure.fishing_rod(local, sea), staring_eye(vec2(local.x, local.y.abs()), sea) * @peek)
}

// A hidden one has already been drawn, as a sponge. This only adds its eyes and its lure.
pub fn draw_tells(edit pass: RenderPass, tells: [Tell], sea: Water) {
  giveaways = tells.map(tell => Giveaway {
    figure: Figure(tell.body, sea.reef_size),
    peek: if tell.is_peeking { 1 } else { 0 },
  })

  pass.draw_quads(
    gpu.Buffer.of(giveaways),
    :premultiplied,
    one => Quad.square(one.figure.body.at, 10 * one.figure.size),
    (pixel, one) => one.color_at(pixel.position_2d(), sea),
  )
}
