// The little fish, seen from above. Each wears the colors of its temperament.
import gpu
import graphics { Fragment, RenderPass }
import shading { Quad, Rgb, Rgba, Vec2, direction, rgb, saturate, sin, smoothstep, sqrt, vec2 }
import ../life/fish { Fish, Temperament }
import ./water { Water }

// The shapes below run from the tail at x = -1 to the nose at x = 1, and are scaled by `size`.
data Swimmer { at: Vec2, forward: Vec2, size: F32, stroke: F32, bend: F32, coat: Coat }

data Coat { body: Rgb, fins: Rgb, bars: F32 = 0 }

table coat_of(temperament: Temperament) -> Coat {
  :bold   => Coat { body: rgb(2.6, 0.3, 0.02), fins: rgb(2.8, 0.85, 0.08) }
  :steady => Coat { body: rgb(2, 2, 1.8), fins: rgb(2.4, 1.6, 0.12), bars: 1 }
  :timid  => Coat { body: rgb(0.06, 0.32, 2.6), fins: rgb(0.35, 1.1, 2.8) }
}

fn Swimmer.new(swimmer: Fish) -> Swimmer {
  Swimmer {
    at: swimmer.at,
    forward: swimmer.forward(),
    size: 2.35 * (0.3 + swimmer.uneaten() * 0.7),
    stroke: swimmer.stroke,
    bend: swimmer.bend,
    coat: coat_of(swimmer.temperament),
  }
}

fn Swimmer.quad(self, offset: Vec2) -> Quad {
  Quad {
    center: @at + offset,
    across: @forward * (@size * 1.25),
    down: @forward.perpendicular() * @size,
  }
}

// Where a pixel would be on the fish if that were straight. A wave runs down the body, and grows
// toward the tail.
fn Swimmer.straighten(self, pixel: Fragment) -> Vec2 {
  place = (pixel.uv * 2 - vec2(1, 1)) * vec2(1.25, 1)
  behind = (0.6 - place.x) * 0.62
  sway = behind * behind * (sin(@stroke + place.x * 2.4) * 0.2 + @bend * 0.42)
  vec2(place.x, place.y - sway)
}

fn half_width(x: F32) -> F32 {
  along = saturate((1 - x) / 1.66)
  0.72 * sqrt(along) * (1 - along).pow(1.15) + 0.045 * along
}

fn outside_body(place: Vec2) -> F32 {
  max(place.y.abs() - half_width(place.x), max(place.x - 1, -0.66 - place.x))
}

// A forked tail, and a pair of fins that scull behind the gills.
fn Swimmer.outside_fins(self, place: Vec2) -> F32 {
  (x, y) = (place.x, place.y.abs())
  tail = max(y - (-0.42 - x) * 0.5, (-0.86 - y * 0.85 - x) * 0.7)
  on_fin = (vec2(x, y) - vec2(0.42, 0.22)).rotate(direction(-2.25 - sin(@stroke) * 0.3))
  min(tail, ((on_fin - vec2(0.2, 0)) * vec2(0.42, 1)).length() - 0.1)
}

fn Swimmer.color_at(self, pixel: Fragment, sea: Water) -> Rgba {
  place = @straighten(pixel)
  (body, fins) = (outside_body(place) * @size, @outside_fins(place) * @size)
  on_body = sea.coverage(body)

  // A dark fringe keeps a pale fish distinct from the sand.
  fringe = smoothstep(0.22, -0.05, min(body, fins + 0.1)) * 0.6
  on_fins = sea.coverage(fins) * 0.9
  color = (@coat.fins * on_fins).mix(@skin(place, sea), on_body)
  color.with_alpha(max(max(on_body, on_fins), fringe))
}

fn Swimmer.skin(self, place: Vec2, sea: Water) -> Rgb {
  flank = saturate(place.y.abs() / (half_width(place.x) + 0.01))
  ridge = smoothstep(0.3, 0.1, flank) * smoothstep(0.55, 0.35, place.x)
  gill = smoothstep(0.05, 0, (place.x - 0.5 + flank * flank * -0.08).abs()) * flank
  bar = smoothstep(0.1, 0.5, sin(place.x * 14 + 0.6)) * smoothstep(0.3, 0.25, place.x) * @coat.bars
  pattern = @coat.body.mix(@coat.fins, ridge * 0.85).mix(rgb(0.01, 0.015, 0.04), bar)
  scales = pattern * ((1 - flank * flank * 0.62) * (1 - gill * 0.5))

  from_eye = (vec2(place.x, place.y.abs()) - vec2(0.72, 0.165)).length()
  scales
    .mix(rgb(1.8, 1.8, 1.6), sea.coverage((from_eye - 0.105) * @size))
    .mix(rgb(0, 0.005, 0.02), sea.coverage((from_eye - 0.075) * @size))
}

fn Swimmer.shadow_at(self, pixel: Fragment) -> Rgba {
  place = @straighten(pixel)
  water.shadow(smoothstep(0.2, -0.15, min(outside_body(place), @outside_fins(place) + 0.08)) * 0.8)
}

pub fn draw_shadows(edit pass: RenderPass, shoal: [Fish]) {
  pass.draw_quads(
    gpu.Buffer.of(shoal.map(one => Swimmer(one))),
    :multiply,
    swimmer => swimmer.quad(water.shadow_slant * 2.2),
    (pixel, swimmer) => swimmer.shadow_at(pixel),
  )
}

pub fn draw(edit pass: RenderPass, shoal: [Fish], sea: Water) {
  pass.draw_quads(
    gpu.Buffer.of(shoal.map(one => Swimmer(one))),
    :alpha,
    swimmer => swimmer.quad(Vec2.zero()),
    (pixel, swimmer) => swimmer.color_at(pixel, sea),
  )
}
