// The whole reef, seen from above. Its corner is at (0, 0), y runs down, and a fish is about 4
// long.
import shading { Vec2, clamp, sqrt, vec2 }
import ./turf { Turf }

pub const ticks_per_second = 60
pub const tick_seconds: F32 = 1.0 / 60.0

const area: F32 = 16_000

pub type Reef { pub readonly size: Vec2, pub readonly turf: Turf, pub readonly ticks: Int = 0 }

// `aspect` is the window's width over its height. The reef takes that shape, and keeps its area.
pub fn Reef.new(aspect: F32) -> Reef {
  shape = clamp(aspect, 0.45, 2.2)
  size = vec2(sqrt(area * shape), sqrt(area / shape))
  Reef { size, turf: Turf(size) }
}

pub fn Reef.seconds(self) -> F32 { F32(@ticks) * tick_seconds }

pub fn Reef.step(edit self) {
  @ticks += 1
  if @ticks % 10 == 0 { @turf.grow(10 * tick_seconds) }
}
