// The water and its light, which every shader shares.
import shading { Rgb, Rgba, Vec2, cos, direction, floor, fract, noise, rgb, sin, smoothstep, vec2 }

// Shadows fall this way, for each unit of height.
pub const shadow_slant = vec2(0.45, 0.8)

// `pixel` is the width of one pixel, in the reef's units.
pub data Water { time: F32, reef_size: Vec2, pixel: F32 }

// How much of a pixel a shape covers, given how far outside the shape that pixel is.
pub fn Water.coverage(self, outside: F32) -> F32 {
  smoothstep(@pixel * 0.7, @pixel * -0.7, outside)
}

// What to multiply the floor by, where `amount` of the sun is blocked.
pub fn shadow(amount: F32) -> Rgba { rgb(1, 1, 1).mix(rgb(0.26, 0.38, 0.52), amount).opaque() }

// The swell rolls across the reef, and pushes the weed back and forth.
pub fn Water.surge(self, at: Vec2) -> Vec2 {
  wave = sin(@time * 0.9 - at.x * 0.075 - at.y * 0.04 + noise(at * 0.035) * 5)
  direction(noise(at * 0.04 + vec2(7, 3)) * 2.4 - 0.9 + wave * 0.45) * (0.85 + wave * 0.3)
}

// What the surface does to the sunlight that reaches a place on the floor.
pub fn Water.sunlight(self, at: Vec2) -> Rgb {
  dapple = noise(at * 0.028 + vec2(@time * 0.03, @time * -0.02))
  shallows = rgb(0.72, 0.93, 0.98) * (0.72 + dapple * 0.4)
    + rgb(0.85, 1, 1.05) * (@caustics(at) * (0.45 + dapple * dapple * 1.7))
  shallows.mix(rgb(0.1, 0.26, 0.5), @depth(at))
}

// The reef is a bank, which falls away into blue water at its edges.
fn Water.depth(self, at: Vec2) -> F32 {
  beyond = ((at - @reef_size / 2).abs() - @reef_size / 2 + vec2(30, 30)).max(Vec2.zero())
  smoothstep(14, 52, beyond.length() + noise(at * 0.07) * 7)
}

// The net of bright lines that ripples focus the sun into, from 0.0 to 1.0. Each line is the border
// between two wandering points' territories.
fn Water.caustics(self, at: Vec2) -> F32 {
  wobble = vec2(sin(at.y * 0.42 + @time * 0.8), cos(at.x * 0.37 - @time * 0.7))
  place = at * 0.15 + wobble * 0.17 + vec2(0.03, 0.015) * @time
  var nearest: F32 = 9, second: F32 = 9
  for k in 0..9 {
    cell = place.map(floor) + vec2(F32(k % 3) - 1, F32(k / 3) - 1)
    phase = scatter(cell) * 6.283
    wander = vec2(sin(@time * 0.55 + phase.x), cos(@time * 0.47 + phase.y))
    distance = (cell + vec2(0.5, 0.5) + wander * 0.38 - place).length()
    second = min(second, max(nearest, distance))
    nearest = min(nearest, distance)
  }

  smoothstep(0.3, 0, second - nearest).powi(3) * smoothstep(0.15, 0.75, nearest)
}

// Two numbers from 0.0 to 1.0 that look random, and are always the same for the same cell.
pub fn scatter(cell: Vec2) -> Vec2 {
  stirred = (cell * vec2(0.3183, 0.3679) + vec2(0.71, 0.113)).map(fract) * 17
  product = stirred.x * stirred.y * (stirred.x + stirred.y)
  vec2(fract(product), fract(product * 0.731 + stirred.x))
}
