// The frogfish. Tucked up, it's a cluster of lobes like any sponge. As it gets to its feet, those
// melt into a body, and its fins, tail and eyes come out.
import gpu
import graphics { RenderPass }
import shading {
  Quad, Rgb, Rgba, Vec2, Vec3, cos, direction, mix, rgb, saturate, sin, smoothstep, vec2, vec3,
}
import ../life/frogfish { Frogfish }
import ./hide { Hide, lobe_count }
import ./sponges
import ./water { Water }

// The lobes when it's walking along the x axis: a head, two cheeks, two flanks and a tapering tail.
const walking_lobes: [Vec3; lobe_count] = [
  vec3(1.0, 0, 2.5),
  vec3(2.1, 0.8, 1.3),
  vec3(-0.7, 0.9, 1.6),
  vec3(-2.4, 0, 1.45),
  vec3(-4.1, 0, 0.8),
  vec3(-0.7, -0.9, 1.6),
  vec3(2.1, -0.8, 1.3),
]

// `showing` goes from 0.0 in full disguise to 1.0 on its feet.
data Figure { body: Hide, forward: Vec2, stride: F32, showing: F32 }

fn Figure.new(hunter: Frogfish) -> Figure {
  showing = max(hunter.sprawl, (1 - hunter.blended_in()).powi(2) * 0.6)
  forward = direction(hunter.heading + sin(hunter.stride) * 0.13 * hunter.sprawl)
  var lobes = hide.cluster(44, frogfish.radius)
  for k, walking in walking_lobes {
    lobe = lobes[k].mix(walking, showing)
    lobes[k] = Vec3.of(lobe.xy().rotate(forward), lobe.z)
  }

  color = hide.color_of(hunter.old_hue).mix(hide.color_of(hunter.hue), hunter.hue_change())
  body = Hide { at: hunter.at, lobes, color, sharpness: mix(4, 1.7, showing) }
  Figure { body, forward, stride: hunter.stride, showing }
}

fn Figure.color_at(self, place: Vec2, sea: Water) -> Rgba {
  local = (place - @body.at).rotate(vec2(@forward.x, -@forward.y))
  side: F32 = if local.y < 0 { -1 } else { 1 }
  mirrored = vec2(local.x, local.y.abs())
  skin = @body.color_at(place, sea, 1 - @showing)
  limbs = over(@foot(mirrored, side, sea), @tail(local, sea))
  over(@eye(mirrored, sea), over(premultiplied(skin), limbs))
}

fn premultiplied(color: Rgba) -> Rgba { (color.rgb() * color.a).with_alpha(color.a) }

fn over(top: Rgba, bottom: Rgba) -> Rgba { top + bottom * (1 - top.a) }

// An arm with an elbow, and a webbed fan of toes. The two sides step in turn.
fn Figure.foot(self, place: Vec2, side: F32, sea: Water) -> Rgba {
  swing = sin(@stride) * side
  shoulder = vec2(-0.4, 1.6)
  elbow = shoulder + vec2(-1.2 + swing * 0.8, 1.9) * @showing
  wrist = elbow + vec2(0.9 + swing * 0.9, 0.8) * @showing
  arm = min(
    distance_to_line(place, shoulder, elbow) - 0.7,
    distance_to_line(place, elbow, wrist) - 0.52,
  )
  sleeve = @body.color * (0.3 + smoothstep(0, -0.55, arm) * 0.5)
  toes = @fan(place - wrist, direction(0.8 - swing * 0.45), 1.9, sea)
  over(premultiplied(sleeve.with_alpha(sea.coverage(arm) * saturate(@showing * 5))), toes)
}

fn Figure.tail(self, place: Vec2, sea: Water) -> Rgba {
  root = vec2(mix(-2.5, -4.3, @showing), 0)
  @fan(place - root, direction(3.14 + cos(@stride) * 0.35), 3, sea)
}

// A fin whose rays spread out from the origin, and stick out past the web between them.
fn Figure.fan(self, place: Vec2, way: Vec2, full_length: F32, sea: Water) -> Rgba {
  angle = way.cross(place).atan2(way.dot(place) + 0.0001)
  ray = cos(angle * 15) * 0.5 + 0.5
  length = full_length * @showing * (0.85 + ray * 0.15)
  outside = max(place.length() - length, (angle.abs() - 0.95) * place.length())
  color =
    @body.color * (0.35 + ray * 0.5) + rgb(0.5, 0.4, 0.3) * (place.length() / full_length).powi(3)
  premultiplied(color.with_alpha(sea.coverage(outside)))
}

// In disguise, its eyes narrow to specks that might be pores.
fn Figure.eye(self, place: Vec2, sea: Water) -> Rgba {
  size = mix(0.3, 0.66, @showing)
  offset = place - vec2(2.35, 1.45)
  pupil = sea.coverage((offset - vec2(0.22, 0.05) * size).length() - size * 0.52)
  iris: Rgb =
    rgb(2.2, 1.9, 1.0).mix(@body.color * 0.25, smoothstep(0.75, 1, offset.length() / size))
  premultiplied(iris.mix(rgb(0, 0, 0.01), pupil).with_alpha(sea.coverage(offset.length() - size)))
}

fn distance_to_line(place: Vec2, start: Vec2, end: Vec2) -> F32 {
  along = saturate((place - start).dot(end - start) / ((end - start).length_squared() + 0.0001))
  (place - start.mix(end, along)).length()
}

pub fn draw(edit pass: RenderPass, hunter: Frogfish, sea: Water) {
  figure = Figure(hunter)
  sponges.draw_shadows(edit pass, gpu.Buffer.of([figure.body]))
  pass.draw_quads(
    gpu.Buffer.of([figure]),
    :premultiplied,
    one => Quad.square(one.body.at, 10),
    (pixel, one) => one.color_at(pixel.position_2d(), sea),
  )
}
