// Which part of the reef the window shows.
import shading { Camera2d, Vec2, vec2 }

// The whole reef, in the middle of a window whose width over its height is `aspect`.
pub fn overview(reef_size: Vec2, aspect: F32) -> Camera2d {
  size = vec2(aspect, 1) * max(reef_size.y, reef_size.x / aspect)
  Camera2d { top_left: (reef_size - size) / 2, size }
}
